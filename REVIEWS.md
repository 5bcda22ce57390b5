# Reviews

## 2027-01-09, of 492cc24

Three bugs, all seen on the built page in Chromium. None breaks the brief's three rules or loses a save.

### What was tried

- Ticket cases 1 and 2, a rescue, and last calls that fall in the same minute, with real clicks and keys.
- 77 whole afternoons of all six kinds, played at random on the page, with about 1,100 wind-backs. Each wind-back was compared with the page just before its run. Sizes, soup, job ranges, route times and the report were compared with a separate count. Nothing differed, but none of those afternoons had a rescue.
- 2,500 more pot lucks, each of which could be won.
- Two tabs, with both clocks running too, a reload, the Back button, full storage, a save cut short and a killed browser.
- Double taps, held keys, dark mode, and windows from 320 to 1920 pixels wide, with phones both upright and on their side.

### Bugs, worst first

**1. On a phone on its side, the routes cover the game and can't be put away.**

- Input: a touch screen of 740 by 360, or 800 by 360. On a new Monday, tap Mr Singh's card.
- Right: the player can see whose routes these are and for what, and can close them or pick someone else, as on an upright phone. Looking at a teacher's routes is step 2 of how to play, and shouldn't commit anyone.
- Seen: the top bar and the routes fill the screen, however far the page is scrolled. The heading and the "Never mind" button stay under the top bar, and a tap there lands on "Run the clock". The school, the troubles and the cards can't be reached. The ways out are to give an order, run the clock, reload or turn the phone. At 667 by 375, 8 pixels of the button show, and none once there's an order to take back.

**2. When two teachers have a last call in the same minute, only one is offered the way out.**

- Input: on a new Monday, send Mr Singh for the key on foot, and Miss Tuttle to the burrow on foot. Run the clock to 1:26, where both have a last call. Run it again, and wind back. Take the route that's offered.
- Right: Mr Singh is offered his way out too. README.md says "Anyone who's at their last call, and has no orders, is offered the way out again."
- Seen: only Miss Tuttle's is offered, both at first and after winding back. Once she's sent, the panel goes on to "Who'll see to it?" for the jammed bell. Run the clock, and he's stuck. The news and his card do still warn of it, and the card has "Back to the pot".

**3. Winding back passes the flask to someone who's in another room.**

- Input: on a new Monday, have Mr Singh take the flask and fill it once. Pick the noisy class and "Just go there", send him by the pipe, and press "Back to the pot". Run the clock, and stop it at 1:02. Run it again, to 1:06. Have Dr Lin take the flask, and wind back.
- Right: it's refused until he takes the flask back. README.md says that it "goes back only if the two were in one room when the run began", and at 1:02 he'd been gone for two minutes.
- Seen: it's 1:02, and Mr Singh has the flask, upstairs at the classroom end of the pipe. Dr Lin is in the staff room. No soup is gained, so the owner may prefer to change the rule.

### For the owner to decide

These look deliberate, and each was tried.

- **One spoonful ends winding back.** In case 2, at 1:36, give Ms Quill a spoonful before noticing that Mr Singh is stuck. Winding back is now refused. The ticket doesn't list that refusal, and the spoonful's button gives no warning.
- **A run of no minutes makes orders final, with no way back.** Give an order at 1:00, and press R twice quickly. It's still 1:00, "Take back the last order" has gone, and winding back says "The clock hasn't run yet today".
- **One press on a day replaces the afternoon for good,** even on the day that's being played. The timetable says so, but doesn't ask, and a pot luck can't be dealt again.
- **A save that can't be read is dropped without a word.** The page opens on a new Monday with the welcome, as if nobody had played.
- **A wind-back that can't be saved is undone by a reload.** With storage full, wind back from 1:20 to 1:00 and reload, and it's 1:20. A notice does say that saving failed.

### Small things

- Holding R starts and stops the clock at each repeat of the key.
- At 1280 by 640, once the cards need a scroll bar, the "Spoonful" button covers the end of "Needs 3 spoonfuls".
