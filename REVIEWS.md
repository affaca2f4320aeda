# Reviews

## 2027-01-08, at 18ffc8e

One bug, in the layout. None found in the rules, the money or the saves.

### The bug

**With the browser's text enlarged, the story card covers the gauges, and can lose its story.**

- *Input:* Set Chromium's font size to Large (20 px), in a window of 1024 by 768. Open day 1 with
  tricks 5, 2, 1, 1, 1, pause at 12:20, and follow Oscar O.
- *Right answer:* The card is clear of the gauges, and its story can be read. The ticket says to
  keep it clear "at every width", and README.md makes no exception for larger text.
- *What it did:* The card covers 108 px of the gauges, including the clock. The gauges cover most of
  the chalkboard, and the story is two lines high. At Very large (24 px) the story is 0 px high, so
  none of it can be read, and the card overlaps the gauges at widths of 768 and 1366 too. At the
  usual 16 px, the card was clear at all 17 window sizes that I tried.

### For the owner to decide

- **The cashier limits "Send away" on the day that it was asked for.** This is README.md's open
  question. I played the heat wave with shopping, tricks 5, 2, 1, 1, 1 and prices 20, 24, 28, 30, 30.
  Three of the 12 regulars paid within a minute of reaching the line, and seven more within 25
  minutes, which is five seconds at normal speed. After that they can't be sent away.
- **The last evening still gives advice for tomorrow,** such as "Tease less when people are
  waiting", just above "End the season".
- **After a long line is sent away, the next customer is teased before they reach the counter.**
  On day 5 with shopping, I sent away the first nine of ten at 11:48. Julia O. paid from the tenth
  place at 11:49, and was still about two meters short when her first trick came off.

### What I tried

I drove the built page in Chromium, with real clicks, keys and emulated touch.

- The ticket's cases 1, 2, 4, 5 and 6 by the button, and reloads of cases 2 and 6. All gave its
  figures. A press in either tick of 19:59 counts, and there's no button at 20:00.
- Two whole seasons on new seeds, with random changes of tricks and prices, and 176 people sent
  away. Each evening, the list, the report and the takings agreed, just those whom I'd picked were
  sent away, and a reload gave the same report, chart and list.
- Two tabs that sent away different people on the same day, and a reload in the middle of a day.
- A season and an evening that were cut short, and a damaged plan and best. A count of 2^56 in a
  save stops the day, as README.md warns. I didn't try its other known limit, a killed browser.
- Double taps. On a phone, closing the card puts "Skip to evening" under the finger. A quick second
  tap is ignored, though one that comes 0.4 seconds later skips the day.
- 1,120 days with the two shortest rows at ₺5 and the rest at ₺30. None advised charging less when
  the line is short, though the claim about advice would allow it.

### What the claims allow

In a scratch copy, each of these slips left `stet prove` passing. The committed code has none of
them, and README.md no longer calls them proved.

- A regular joins the line with a wait of 100 ticks, and so is served ahead of earlier arrivals.
- People who joined in the same tick are served in the opposite order.
- The film charges ₺30 whatever the player's prices are.
- Everyone is told a time that's five ticks late, so a spectator can decide after 7 ticks, not 12.
