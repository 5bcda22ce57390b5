# Reviews

## 2027-01-09, of 492cc24

Three bugs, all seen on the built page in Chromium. None breaks the brief's three rules or loses a save.

### What was tried

- Ticket cases 1 and 2, a rescue, and last calls that fall in the same minute, with real clicks and keys.
- 77 whole afternoons of all six kinds, played at random on the page, with about 1,100 wind-backs. Each wind-back was compared with the page just before its run. Sizes, soup, job ranges, route times and the report were compared with a separate count. Nothing differed, but none of those afternoons had a rescue.
- 2,500 more pot lucks, each of which could be won.
- Two tabs, with both clocks running too, a reload, the Back button, full storage, a save cut short and a killed browser.
- Double taps, held keys, dark mode, and windows from 320 to 1920 pixels wide, with phones both upright and on their side.

### Bugs, worst first

**1. On a phone on its side, the routes cover the game and can't be put away.**

- Input: a touch screen of 740 by 360, or 800 by 360. On a new Monday, tap Mr Singh's card.
- Right: the player can see whose routes these are and for what, and can close them or pick someone else, as on an upright phone. Looking at a teacher's routes is step 2 of how to play, and shouldn't commit anyone.
- Seen: the top bar and the routes fill the screen, however far the page is scrolled. The heading and the "Never mind" button stay under the top bar, and a tap there lands on "Run the clock". The school, the troubles and the cards can't be reached. The ways out are to give an order, run the clock, reload or turn the phone. At 667 by 375, 8 pixels of the button show, and none once there's an order to take back.

**2. When two teachers have a last call in the same minute, only one is offered the way out.**

- Input: on a new Monday, send Mr Singh for the key on foot, and Miss Tuttle to the burrow on foot. Run the clock to 1:26, where both have a last call. Run it again, and wind back. Take the route that's offered.
- Right: Mr Singh is offered his way out too. README.md says "Anyone who's at their last call, and has no orders, is offered the way out again."
- Seen: only Miss Tuttle's is offered, both at first and after winding back. Once she's sent, the panel goes on to "Who'll see to it?" for the jammed bell. Run the clock, and he's stuck. The news and his card do still warn of it, and the card has "Back to the pot".

**3. Winding back passes the flask to someone who's in another room.**

- Input: on a new Monday, have Mr Singh take the flask and fill it once. Pick the noisy class and "Just go there", send him by the pipe, and press "Back to the pot". Run the clock, and stop it at 1:02. Run it again, to 1:06. Have Dr Lin take the flask, and wind back.
- Right: it's refused until he takes the flask back. README.md says that it "goes back only if the two were in one room when the run began", and at 1:02 he'd been gone for two minutes.
- Seen: it's 1:02, and Mr Singh has the flask, upstairs at the classroom end of the pipe. Dr Lin is in the staff room. No soup is gained, so the owner may prefer to change the rule.

### For the owner to decide

These look deliberate, and each was tried.

- **One spoonful ends winding back.** In case 2, at 1:36, give Ms Quill a spoonful before noticing that Mr Singh is stuck. Winding back is now refused. The ticket doesn't list that refusal, and the spoonful's button gives no warning.
- **A run of no minutes makes orders final, with no way back.** Give an order at 1:00, and press R twice quickly. It's still 1:00, "Take back the last order" has gone, and winding back says "The clock hasn't run yet today".
- **One press on a day replaces the afternoon for good,** even on the day that's being played. The timetable says so, but doesn't ask, and a pot luck can't be dealt again.
- **A save that can't be read is dropped without a word.** The page opens on a new Monday with the welcome, as if nobody had played.
- **A wind-back that can't be saved is undone by a reload.** With storage full, wind back from 1:20 to 1:00 and reload, and it's 1:20. A notice does say that saving failed.

### Small things

- Holding R starts and stops the clock at each repeat of the key.
- At 1280 by 640, once the cards need a scroll bar, the "Spoonful" button covers the end of "Needs 3 spoonfuls".

## 2027-01-09, a second review, of 043231d

Four more bugs, all seen on the built page in Chromium. None breaks the brief's three rules. The code hasn't changed since the review above, so its three are still open.

### What was tried

- Rescues, which the random play above never reached. 323 afternoons of all six kinds were played at random on the page, leaning toward the drain, the burrow and the roof. They had 114 rescues, 439 stops for a last call and about 1,400 wind-backs. Who's stuck, what would free them, who can have soup, each stop of the clock, the warnings and the report were compared with a separate count. Nothing differed.
- Four earlier versions, built from the history with today's toolchain. The afternoon and the grades that each saved carried on. Each was also left open in a tab beside this one.
- Storage that's turned off, high contrast, Tab in narrow windows, Caps Lock and other keyboard layouts, pinching and dragging the school, and double clicks on buttons that close a dialog or give an order.
- A Friday with 355 orders, which ran, wound back and reloaded without delay. With the processor slowed six times, a day is dealt in under half a second.

### Bugs, worst first

**1. On a phone, the clock stops for a rescue, but the spoonful is offered off the screen.**

- Input: a touch screen of 360 by 640, or 390 by 844. On a new Monday, have Miss Tuttle take the flask and fill it once, and send her to the burrow on foot. Scroll to the top to watch, run the clock to her last call at 1:26, and run it again.
- Right: the spoonful comes into view, as her way out did at 1:26. README.md says that the clock stops, and "the spoonful is then offered as it is at a last call".
- Seen: it stops at 1:30, and the only news is "Class 3B has been picked up by a seismograph." The offer is over 1,200 pixels down the page, under the cards, and nothing points to it. The clock only stops for it once, so a player who runs on leaves her stuck. The same happens when she brings the flask to Mr Singh in the drain at 1:45, where the news is still the custard from 1:36. Wide windows show the offer.

**2. After a wind-back, a tab that's still on the previous version can't save.**

- Input: start Monday in a tab of the version just before winding back (825d316), and leave it open. In a tab of this version, run the clock and wind back. In the first tab, send Mrs Pomfret to the noisy class, run the clock to 1:17, and reload.
- Right: it's 1:17 with 1 fixed in both tabs, as it is if the second tab takes an order back instead. The ticket says that a wind-back is "saved as a take-back is, and other tabs follow", and README.md's limits only name older versions.
- Seen: the first tab says "Your changes couldn't be saved on this device", the second stays at 1:00, and the reload goes back to 1:00. A spoonful there is told "The browser's storage is full or turned off", though it's neither. Agreeing to play on does then save. It only affects a tab that's been open since before the update.

**3. In a narrow window, the keyboard's focus goes under the routes, where Enter spends soup unseen.**

- Input: a window of 960 by 900, or 1024 by 700. On a new Monday, press 5 to pick Mr Singh. Press Tab past his routes and on to Mrs Pomfret's "Spoonful", which is 35 presses in all, and press Enter.
- Right: the button that has the focus can be seen. The flask's ticket asked that all of it work by keyboard, and a spoonful can't be undone.
- Seen: the routes cover the button, so no focus shows, and one route is still lit in yellow. Enter takes the pot from 9 to 8. All twelve "Spoonful" and "Take flask" buttons are hidden when they have the focus, and at 1024 by 700 so are the cards.

**4. In high contrast, the list shows every size as able to do a job.**

- Input: turn on forced colors, as Windows' contrast themes do, and open a new Monday. This was emulated in Chromium.
- Right: the noisy class shows sizes 4 and 5. The brief goes by a job's "shown size range".
- Seen: its row shows "1 2 3 4 5", all alike. The row that's picked is right, and so are the picture and the prompt.

### For the owner to decide

- **The flask can be sent, and its spoonful offered, when it hasn't enough.** Leave Mr Singh in the drain until 2:08, when he needs 2 spoonfuls. Have Miss Tuttle drink one from the pot, and put 1 in the flask. "Send the flask" and her routes give no warning. At 2:17 he's offered the spoonful, and is still stuck after it. The cards do show both numbers.
- **A last call's way out isn't offered again after a take-back or a reload,** though it is after a wind-back. Send Mr Singh for the key on foot, take his way out at 1:26, and press Z. The panel asks "Who'll see to it?" about the jammed bell. The news still warns.

### Small things

- The first review's bug 1 also just reaches a small upright phone. At 375 by 553, Miss Tuttle's six routes to the library on a new Monday are 3 pixels taller than the room under the top bar.
- On a phone that can't save, the notice covers all three of the report's buttons until it's dismissed.
- At 1100 by 600, the last letter of "Mrs Pomfret" is cut off on her card.
