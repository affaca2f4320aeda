# Reviews

## 2027-01-08, at 18ffc8e

One bug, in the layout. None found in the rules, the money or the saves.

### The bug

**With the browser's text enlarged, the story card covers the gauges, and can lose its story.**

- *Input:* Set Chromium's font size to Large (20 px), in a window of 1024 by 768. Open day 1 with
  tricks 5, 2, 1, 1, 1, pause at 12:20, and follow Oscar O.
- *Right answer:* The card is clear of the gauges, and its story can be read. The ticket says to
  keep it clear "at every width", and README.md makes no exception for larger text.
- *What it did:* The card covers 108 px of the gauges, including the clock. The gauges cover most of
  the chalkboard, and the story is two lines high. At Very large (24 px) the story is 0 px high, so
  none of it can be read, and the card overlaps the gauges at widths of 768 and 1366 too. At the
  usual 16 px, the card was clear at all 17 window sizes that I tried.

### For the owner to decide

- **The cashier limits "Send away" on the day that it was asked for.** This is README.md's open
  question. I played the heat wave with shopping, tricks 5, 2, 1, 1, 1 and prices 20, 24, 28, 30, 30.
  Three of the 12 regulars paid within a minute of reaching the line, and seven more within 25
  minutes, which is five seconds at normal speed. After that they can't be sent away.
- **The last evening still gives advice for tomorrow,** such as "Tease less when people are
  waiting", just above "End the season".
- **After a long line is sent away, the next customer is teased before they reach the counter.**
  On day 5 with shopping, I sent away the first nine of ten at 11:48. Julia O. paid from the tenth
  place at 11:49, and was still about two meters short when her first trick came off.

### What I tried

I drove the built page in Chromium, with real clicks, keys and emulated touch.

- The ticket's cases 1, 2, 4, 5 and 6 by the button, and reloads of cases 2 and 6. All gave its
  figures. A press in either tick of 19:59 counts, and there's no button at 20:00.
- Two whole seasons on new seeds, with random changes of tricks and prices, and 176 people sent
  away. Each evening, the list, the report and the takings agreed, just those whom I'd picked were
  sent away, and a reload gave the same report, chart and list.
- Two tabs that sent away different people on the same day, and a reload in the middle of a day.
- A season and an evening that were cut short, and a damaged plan and best. A count of 2^56 in a
  save stops the day, as README.md warns. I didn't try its other known limit, a killed browser.
- Double taps. On a phone, closing the card puts "Skip to evening" under the finger. A quick second
  tap is ignored, though one that comes 0.4 seconds later skips the day.
- 1,120 days with the two shortest rows at ₺5 and the rest at ₺30. None advised charging less when
  the line is short, though the claim about advice would allow it.

### What the claims allow

In a scratch copy, each of these slips left `stet prove` passing. The committed code has none of
them, and README.md no longer calls them proved.

- A regular joins the line with a wait of 100 ticks, and so is served ahead of earlier arrivals.
- People who joined in the same tick are served in the opposite order.
- The film charges ₺30 whatever the player's prices are.
- Everyone is told a time that's five ticks late, so a spectator can decide after 7 ticks, not 12.

## 2027-01-08, a second review, at 2a63cb9

Three bugs: two ways to change the plan by accident, and advice that misreports the day. None found
in the rules, the money or the saves. The code hasn't changed since the review above, so its bug is
still open.

### The bugs

**1. On a phone, scrolling past the plan changes its prices and tricks.**

- *Input:* Open a fresh game at 390 by 844, with touch. To scroll down to the shop, put a finger at
  (234, 816), which is on the first price's track and well away from its thumb, and swipe straight
  up by 300 px. Scroll back, open the stall and skip to the evening.
- *Right answer:* The page scrolls, the plan stays as it was, and the day takes ₺241. The player set
  no price, and on a phone the plan lies between the stage and the shop.
- *What it did:* The page scrolled, and the price for "Nobody waiting" went from ₺10 to ₺26, and was
  saved. The day took ₺94, and was banked. Of 25 such swipes, begun at even steps down the screen
  with the plan in view, 15 changed it. They left tricks 5, 5, 5, 5, 5 and prices 14, 14, 28, 28, 28.
  This was Chromium's emulated touch, in which a bare slider does the same. I had no real phone.

**2. The advice blames the line on a day when nobody had to wait.**

- *Input:* In the first season, buy nothing, set tricks 6, 1, 1, 1, 1 and every price to ₺15, and
  play days 1 and 2.
- *Right answer:* "Your prices left the stall idle", as on day 1, or at least nothing about a line.
  On day 2 only the seven regulars came to buy, and the replay has each of them in line for just one
  tick. Nobody walked away, nine found it too dear, and the stall stood idle for nearly 3½ hours.
- *What it did:* It said "The line cost you sales and tips. Tease less when people are waiting".
  Following that changes nothing: with tricks 6, 0, 0, 0, 0, day 2 has the same counts and the same
  ₺89, and only then is the advice about prices. Prices of ₺20 and ₺30 do the same, and so does the
  cruise ship's day with nothing bought.

**3. A double click on "Next morning" can change a price.**

- *Input:* At 1366 by 768, play day 1 with tricks 5, 2, 1, 1, 1 and every price at ₺20. Double-click
  the middle of "Next morning", with 120 ms between the clicks.
- *Right answer:* It's the next morning, with the same plan. The review above found that a quick
  second press on "Skip to evening" is ignored.
- *What it did:* The price for "8 or more waiting" became ₺23, and was saved. After a day with no
  teasing at ₺10, the price for "5–7 waiting" became ₺23, or ₺22 by a double tap at 390 by 844. It
  depends on the report's length, and happened on 3 of the 30 evenings that I tried.

### For the owner to decide

- **The list's search doesn't find a sum as it's shown.** On day 1 with tricks 5, 2, 1, 1, 1, "₺16"
  finds nobody, though Mehmet B. and Bruno A. are listed with ₺16.

### What I tried

I drove the built page in Chromium, and ran the larger sweeps against the rules by `stet eval`.

- The advice on 900 days: nine plans at five prices, on each of the ten days, with and without
  shopping.
- Thirty seasons on new seeds. Every day ended, nobody was served ahead of an earlier arrival, each
  customer saw every trick played on them, and each teased buyer with patience left gave a tip.
- Storage that's blocked, full, or too full for the evening alone. The page warned each time, and a
  reload opened on the last season that had been saved.
- A killed browser. One that was killed a second after a day ended lost just that day, which is
  within README.md's limit. After 10 seconds, and after 70, the evening came back.
- Leaving in the middle of a day, playing on in another tab, and coming back by the Back button.
- The list's sorting, and its search with accents, markup and the shortcuts' letters.
- Enter held down in the shop, a double press on "Play another season", and dark mode.
- Tapping each person in line at 320 by 568 and at 844 by 390. The right card opened, with its
  button on the screen.
- A whole season in one tab. The festival ran at 33 frames a second at top speed, and its evening
  reloaded in six seconds with the processor slowed to a sixth.
