<!doctype html>
<html lang="en">
<head>
  <meta charset="utf-8">
  <meta name="viewport" content="width=device-width, initial-scale=1">
  <title>The Empty Cone</title>
  <meta name="description" content="Run a stretchy ice cream stall, where teasing each customer slows the line and draws the crowd.">
  <link rel="icon" href="/cone.svg">
  %SCRIPTS%
  %STYLES%
</head>
<body></body>
</html>
