# Soup in the Staff Room

This is a puzzle game that's played on a web page. Something got into the lunch, and six teachers now range from full height to the size of a crouton. You keep the school running from 1:00 until the final bell at 3:30, by matching each emergency to someone of the right size.

## Start it

The game is written in Stet, and needs Node 22.15 or later. Run this in the project's folder, and then open http://127.0.0.1:8080.

    stet run --watch

Monday's first job goes like this.

1. Press "To the staff room". The trouble "Key down the drain" is already picked, and the page says "It needs size 1–2, for 5 minutes. Pick a teacher."
2. Pick Miss Tuttle, who is size 1. Her first route is "By mouse hole", and says "done at 1:08".
3. Pick that route, and press "Run the clock".

The clock stops at 1:08. The news says "Miss Tuttle surfaced with the key, smelling of adventure.", and the count of troubles says "1 fixed, 0 missed".

## How to play

Every order is made in the same way. You pick a trouble, then a teacher, and then a route, which may be a lift from a big colleague. Each teacher's card says whether one order would do the job, and how many spoonfuls of soup that would take. A plan of several orders, such as crawling out to meet a carrier, can still work when the card says no. When you've given your orders, run the clock. It stops by itself when you're needed, and you can wind it back if you ran it once too often.

You can also move someone without giving them a job. Pick a warning that trouble is brewing, or a room that has no trouble, or press "Just go there" while a trouble is picked. Picking the trouble again goes back to fixing it. Enter and Space pick a room as a click does.

People grow back, and can get stuck in a place that they've outgrown. Soup frees them, so a teacher can take the flask, fill it and carry it there. At 3:30 you get a report. There are five days, each harder than the last, and a pot luck that's new every time. The browser keeps your afternoon and your best grades, and `?` shows the rules and the keys.

## The rules that must always hold

The first three come from the brief, which is SPEC.md.

1. A route is accepted only if the teacher will still fit each passage on reaching it.
2. Each spoonful lowers size by exactly one step, and the pot never refills.
3. A job is done only by someone within its shown size range.
4. The soup in the pot, in the flask and swallowed adds up to what the day began with.
5. The flask only moves with its holder or between two people in one room, and never has more spoonfuls than its holder's size.
6. A spoonful never spoils an accepted route or job.
7. Winding back, and then making the same moves, gives the same afternoon.
8. Winding back never goes further than the start of the last run, or into another day.
9. Winding back never changes a best grade.

## The other rules

### Sizes and orders

- Sizes go from 1 to 5, and everyone grows a size each half hour. A mouse hole takes size 1, a pipe up to 2 and a hatch up to 3. Small teachers are slow in corridors and on stairs.
- A teacher has to fit a passage until they're out of it, and to stay in range for the whole of a job. Someone who's too small waits beside the job to grow, if there's time. A carrier has to be at least two sizes bigger than the rider, all the way.
- A new order starts when a teacher's earlier ones end. Orders can be taken back until the clock is set running, even for no time at all. Serving soup, taking or filling the flask, a reload and another tab's save also make them final.
- Three stars need every trouble fixed and nobody stuck at 3:30. Two need three quarters fixed, and one needs half.

### Soup and the flask

- Serving soup, taking the flask and filling it take no time, and end at the final bell. Everyone involved has to have no orders, and that includes the flask's holder. A refusal changes nothing, and says why.
- A spoonful is for someone who's bigger than size 1, and is at the pot or in the flask's room. It starts their half hour afresh. The holder drinks from the flask while it has any, and others in the staff room drink from the pot while that has any. "Needs 2 spoonfuls" counts all the soup that the teacher could have right now.
- The one flask begins each day empty on the staff room table. Anyone in its room can take it, unless it has more spoonfuls than their size. It's never put down, and slows nobody. In the staff room its holder can fill it a spoonful at a time, and nothing is poured back.
- The report counts the pot and the flask together as "Spoonfuls left", and its growth chart marks every spoonful that was swallowed.

### Last calls and rescues

- Someone who outgrows the drain, the burrow or a place in the roof is stuck there until soup frees them. A route that would strand them says so, and the clock stops for a last call first. All of that goes by size alone, wherever the flask is.
- A last call offers a way out, and a spoonful if that teacher can have one. Several in one minute are offered in turn, each once, so a take-back or a reload doesn't bring an offer back.
- An order, a spoonful for someone at their last call, "Never mind" or Escape brings up the next who's still at a last call with no orders. A take-back, or a spoonful or "Back to the pot" for someone else, leaves up the way out that's showing. Running the clock drops those who are waiting, but picking something else doesn't.
- Until the bell, a stuck teacher's card says the fewest spoonfuls that would free them, or at size 1 when they'll be big enough for soup. "Send the flask" picks its holder and that room, even if it has too little soup. If the flask is empty, or its holder is stuck or already bound there, the card says the first of those that's true.
- The clock stops and offers a spoonful whenever someone is stuck and can have one, unless both were so a minute before. The picked teacher's spoonful is listed first, and then those of the stuck.
- A spoonful that frees someone is a rescue. It makes the news, and the report says who held the flask, who was freed, where and when. They get a new last call if they linger.

### Winding back

- The button beside "Run the clock", or W, goes back to when the clock was last set running, and names that time. A run only counts once a minute has passed in it, and can be wound back while it's still going.
- The clock is then stopped, and people, troubles, the news and the orders that could be taken back are as they were. Later orders are dropped. Any way out or rescue that's open at that minute is offered again. It costs no stars, and the report tells only what wasn't wound back.
- There's nothing to wind back after the final bell. On a new day, or after a wind-back, a reload or another tab's save, there's nothing until the clock has run again.
- The rules about soup and the flask outrank winding back. It's refused if a spoonful has been served or poured since the run began, or the flask has been taken from the table.
- If the flask has been handed on, it goes back only if the two were in one room when the run began, and its earlier holder could take it now. Otherwise they have to take it back first. Someone who was partway through a passage counts as in the room that they'd left.
- A refusal changes nothing, and a running clock runs on. The reason is in the button's tooltip, and a press or W shows it for a few seconds.

### Saving

- The afternoon is saved at each order, take-back, spoonful, taking or filling of the flask, wind-back and stop of the clock. A reload or a crash goes back to the last save, and keeps the best grades. Choosing a day replaces the save at once, and begins with a new pot.
- All of a browser's tabs play the same afternoon. When one saves, the others stop their clocks and take up what it saved.
- When there's no save that can be read, the welcome opens on a new Monday. It closes by itself if a save turns up, after a crash or from another tab.
- What an earlier version saved carries on, with an empty flask on the table if it had none.
- If the browser can't save, a notice says so, and orders, the clock and winding back go on. Soup isn't served, and the flask isn't taken or filled, unless the player agrees to play on without saving.
- Agreeing erases the old save, so a reload loses that afternoon, and other tabs begin a new Monday. The tab that agreed keeps its afternoon whatever they do, and saves it once there's room, unless one of them has saved first. The player is asked again after that, or on a new day.

### What stays in view

These hold in any window from 320 pixels wide and 320 high.

- On a small screen the page scrolls, with the top bar held above it and the routes below. Routes that don't all fit scroll under their heading and "Never mind".
- A last call's spoonful is shown under its routes. Other teachers' spoonfuls scroll if there's no room, and each is shown in its turn. In a window no bigger than 500 by 360, "Take back the last order" is left out while routes and a spoonful are both up, though Z still works.
- A small screen brings a rescue's spoonfuls up where the routes would be, and hides the panel's question until a teacher is picked. They stay until they're given or declined, and a declined one is then at the foot of the page. "Not now" declines, and so do running the clock and Escape once the routes are closed.
- The keyboard's focus is scrolled clear of the top bar, the routes, an offer and a dialog's buttons. If there's no room for both, the routes slide down until the focus moves on, but new routes or a rescue take the focus. A card that's taller than the room under the top bar is shown from its top.
- A zoomed school follows the keyboard from room to room, and the news moves off the room that has the focus.
- In high contrast, a trouble's row shows just the sizes that can fix it. The picked trouble, card and route keep the theme's colors, and get a thick edge.

## What's proved

`stet prove` proves the following for any afternoon, and any sequence of moves in one tab. A move is an order, a take-back, a spoonful, a taking or filling of the flask, a minute passing or a wind-back. Nothing proves that a move never fails with an error.

- **Routes.** Everyone on an accepted route fits each passage from reaching it to leaving it, and a carrier stays two sizes bigger than the rider. Each passage or job starts where the teacher's last one ended, no sooner than it ended, and lies between 1:00 and 3:30. A route for just going somewhere never sets anyone to work.
- **Jobs.** A worker is in the job's room and within its size range throughout. A job is taken on at most once, after it comes to light, and is worked at for its full time by its deadline. The jobs recorded as fixed are exactly those whose work has ended, with who did each and when.
- **Soup.** Serving, taking and filling are allowed exactly when the rules say, and a refusal changes nothing. A spoonful takes one size off that teacher alone, restarts their half hour, and comes out of whichever of the pot and the flask the rules say. It cancels no order, changes the size of nobody who has orders, and gets nobody stuck. Between spoonfuls, people grow a size each half hour up to full height.
- **The pot and the flask.** The soup adds up, neither goes below empty, and no move adds to the pot. Only a spoonful or a filling changes either amount. The flask begins empty on the table, is never put down, and never has more than its holder's size. It only passes between two people in one room who have no orders. Taking and filling make the orders final, and change nothing but the flask and the pot.
- **Getting stuck.** A teacher counts as stuck exactly when they have no orders, and would outgrow every way out before they were through it. Growing after the bell doesn't count. Someone with no orders gets a last call in the news a minute before that. The number of spoonfuls that would free them is the fewest that would, whether or not that much soup can reach them. A spoonful is recorded as a rescue exactly when it frees someone.
- **The grade.** The counts of fixed and missed troubles and of stuck teachers are right, and the stars follow from them as the rules say.
- **Winding back.** It brings back exactly the afternoon, and the orders that could be taken back, from just before the last run. The same moves from there give the same afternoon, up to the next wind-back. It's refused when there's nothing to wind back, and otherwise only if the soup or the flask has changed. It never brings back a spoonful or records a grade. It only hands the flask back between two people who were also in one room when the run began.
- **The page.** A move changes the afternoon just as the rules say, or not at all, and a take-back only drops what hasn't begun. Only afternoon.stet can change the afternoon or save it. The only buttons that start a day are in the timetable and the report. A save is only deleted after a yes in a dialog, though writing over one needs no yes. This group rests on Stet's experimental model of a page.

Two things are checked as the game runs. Each day is checked as it begins, for a repeated mishap or an impossible time. A save is checked against the afternoon's claims as it's read, and is set aside if it breaks one. That doesn't stop someone from editing a save to get soup back, move the flask or a deadline, or shorten a walk.

## What's only tested

`stet test` runs the tests, and `--scripts` adds those that kill a real browser and try high contrast.

- **All that the page shows.** That includes the size range shown for each of the 32 mishaps, the report, each stop of the clock, the offers, and asking before an unsaved spoonful. Up to six last calls at a time are answered at random.
- **The advice.** The tests check that good routes are offered and accepted, and how long they take, against a search of every route. Afternoons that are played at random compare the cards, the refusals, the flask and the stops for a rescue with a plain version of the rules. They also check the warning on a route that strands someone, and that a last call's way out is safe.
- **That each day can be won** with nothing missed, and without the flask. That's tried for Monday to Friday, and for a sample of pot lucks.
- **The rest of winding back.** That covers which hand-overs of the flask it allows, where a run begins on the page, the news that it brings back, and that its save leaves the best grades alone. Its afternoon is also compared with a replay from 1:00.
- **That only starting a day gives more soup.** A new function in afternoon.stet could put an earlier afternoon back. So afternoon.tests presses every control that it finds and every listed key, in many situations and up to three in a row. It wouldn't find an unlisted key, a drag, or a click on something with no role.
- **Saving.** The tests check that a reload, a crash, a second tab or full storage doesn't refill the pot, move the flask or lose a best grade.
- **What stays in view.** It's measured in Chromium, in twelve windows, and the cards at every 20 pixels of width.

## Limits

Stet's pages are experimental, and this one has only been tried in Chromium. Touch and high contrast were emulated. Nobody has listened to the sounds, or tried a real phone, a screen reader or a power cut.

A save can be lost in two rare cases, and either can undo a spoonful or a filling.

- The browser may be killed before a save reaches the disk, which took under 30 milliseconds when it was tried, and takes longer on a busy disk. After a crash, the page may also show an older afternoon for a moment, and a move that's made then can be lost.
- Two tabs may save within a few milliseconds of each other.

A tab that's still running an older version should be reloaded, because it can lose moves or put soup back.

- One from before saves outlasted a crash plays its own copy of the afternoon once this version has saved, and drops it at a reload. Its grades still count.
- One from just before the flask counts the flask's soup as in the pot. If it saves, that soup is back in the pot, the flask is on the table, and the report forgets the rescues so far.
- One from just before winding back may say that saving failed after another tab's wind-back, and a reload then loses what it couldn't save.

## The code

| In site/src | What it has |
|-|-|
| rules/ | The game, with no vars or views. day.stet and its parts soup.stet, flask.stet and orders.stet accept or refuse each move, and routes.stet and choices.stet only propose orders. sitting.stet adds take-backs and winding back, and promises.stet has the proofs that span them |
| app.stet, keys.stet | The page's frame, the claims about the whole page, and the keys |
| afternoon.stet, game.stet | The afternoon that's being played, and its moves, clock and news |
| picks.stet, offers.stet | The order being made, and when a way out or a spoonful is offered |
| saves.stet, earlier_saves.stet | What the browser keeps, and what earlier versions left there |
| showing.stet, sound.stet | Which dialog is open, and the noises |
| in_view.stet, app.css | The layout, and what keeps the focus in view on a small screen |
| picture/ | The school, in SVG |
| panels/, dialogs/ | The controls round it, the welcome, the timetable and the report |
| stories.stet and the words files | What the page says |
| playing.tests, looking.tests, storing.tests, rules/samples.tests | The helpers that the tests share |
| saves/ | The tests of saving. Other tests are beside their code, or named for their subject |

The spec functions, rules/plain_rules.tests and the other slow models look like copies of the code that they check. Keep them separate from it, or one slip would change both.

The page uses Stet's look, icons, dialog, tooltips, shortcuts, data_table and zoomable. It leaves out undo, so that a claim can say what a take-back or a wind-back may bring back. It leaves out toasts, which would cover the routes, go away while the news is still needed, and outlast the reason why winding back was refused. It leaves out tabs, so that the report reads as one sheet.
