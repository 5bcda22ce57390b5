# Soup in the Staff Room

Something got into the lunch, and six teachers now range from full height to the size of a crouton. Keep the school running until the final bell, by matching each emergency to someone of the right size.

It's a web page of HTML and SVG, written in Stet. Stet's pages are experimental, and this one has only been tried in Chromium. It needs Node 22.15 or later to run or test.

    stet run --watch    # serves it at http://127.0.0.1:8080
    stet test           # runs the tests, and with --scripts kills a real browser and tries high contrast
    stet prove          # proves the claims

## How to play

1. Pick a trouble, or leave the one that's picked for you. It shows the sizes that can fix it, and its deadline.
2. Pick a teacher. Each card says whether one order would do it, and how many spoonfuls that would take. A plan of several orders, such as crawling out to meet a carrier, can still work when the card says no.
3. Pick a route: by corridor, hatch, pipe or mouse hole, or carried by a big colleague.
4. Run the clock. It stops by itself when you're needed. If you ran it once too often, wind it back.

Pick a warning that trouble is brewing to send someone there ahead of it. Picking a room, which Enter and Space do too, sends someone to its trouble, or just moves them there if it has none. While a trouble is picked, "Just go there" moves someone to its room and leaves the job open for anyone. Pick the trouble again to go back to fixing it. A teacher's card can take the flask and fill it, so that soup travels, and a stuck teacher's card can send for it. At 3:30 you get a report. There are five days, each harder than the last, and a pot luck that's new every time. The browser keeps your afternoon and your best grades, and `?` shows the rules and the keys.

## The rules

The brief has three.

- A route is accepted only if the teacher will still fit each passage on reaching it.
- Each spoonful lowers size by exactly one step, and the pot never refills.
- A job is done only by someone within its shown size range.

It left the rest open, and this is what was decided.

- Sizes go from 1 to 5. A mouse hole takes size 1, a pipe up to 2 and a hatch up to 3. Everyone grows a size each half hour.
- A teacher has to fit a passage until they're out of its far end, and to stay in range for the whole of a job. Someone who's too small waits beside the job to grow, if there's time.
- Soup is only for a teacher who has no orders, is at the pot or the flask, and is bigger than size 1. It starts their half hour afresh.
- Small teachers are slow in corridors and on stairs. A carrier has to be at least two sizes bigger than the rider, all the way.
- A new order starts when a teacher's earlier ones end. Orders can be taken back until the clock runs, soup is served, the flask is taken or filled, the page is reloaded or another tab saves. Winding back a run brings back those that it made final.
- Someone who outgrows the drain, the burrow or a place in the roof is stuck there, until soup frees them. The clock stops for a last call first, and a route that would strand them says so. All three go by size alone, wherever the flask is.
- Last calls in one minute are offered their ways out in turn, each once. Giving an order, a spoonful for someone at their last call, "Never mind" or Escape brings up the next who's still at a last call with no orders. Picking something else doesn't lose those who are waiting, but running the clock does. A spoonful or "Back to the pot" for someone else, or a take-back, leaves up the way out that's showing.
- Three stars need every trouble fixed and nobody stuck at 3:30. Two need three quarters fixed, and one needs half.
- All of a browser's tabs play the same afternoon, with one pot. When one saves, the others stop their clocks and take up what it saved.
- A reload goes back to the last spoonful, taking or filling of the flask, order, take-back, wind-back or stop of the clock, and never refills the pot. Starting a day again does begin with a new pot.
- A crash leaves the afternoon and the best grades as a reload would. They come back a moment after the page opens, and until then it may show an older afternoon, in which a move can be lost.
- The welcome opens by itself when there's no save, and then closes by itself if one turns up, after a crash or from another tab.
- An afternoon and grades that an earlier version saved carry on, with an empty flask on the table.
- If the browser can't save, a notice says so and the game goes on, but a reload goes back to the last save that worked. So a spoonful that can't be saved stays where it is, and the flask isn't taken or filled, unless the player agrees to play on without saving.
- Agreeing erases the old save, so a reload loses that afternoon, and other tabs begin a new Monday. The tab that agreed keeps its afternoon whatever they do, and saves it once there's room, unless one of them has saved first. The player is asked again after that, or on a new day.

### What stays in view

These hold in any window from 320 pixels wide and 320 high.

- On a small screen the page scrolls, with the top bar held above it and the routes below. Routes that don't all fit scroll under their heading and "Never mind", which stay put.
- When the clock stops for a rescue, a small screen brings the spoonful up where the routes would be, for everyone who can have one, and hides the panel's question until a teacher is picked. It stays until it's given, or is declined by "Not now", by Escape once the routes are closed, or by running the clock. It's then at the foot of the page. Winding back brings up any rescue that can be made at that minute.
- A last call's spoonful is shown under its routes. If there's no room for other teachers' spoonfuls too, they scroll, and each is shown in its turn. In a window no bigger than 500 by 360, "Take back the last order" is left out while both are up, though Z still works.
- Whatever has the keyboard's focus is scrolled clear of the top bar, the routes, an offer and a dialog's buttons. If there's no room for both, the routes slide down until the focus moves on, and new routes or a rescue take the focus. A card that's taller than the room under the top bar is shown from its top.
- A zoomed school follows the keyboard from room to room, and the news moves off the room that has the focus.
- In high contrast, a trouble's row shows just the sizes that can fix it, and the picked trouble, card and route keep the theme's colors and get a thick edge.

### The flask

Three more rules always hold.

- The soup in the pot, in the flask and swallowed adds up to what the day began with.
- The flask only moves with its holder or between two people in one room, and never has more spoonfuls than its holder's size.
- A spoonful never spoils an accepted route or job.

This is how it's used.

- There's one flask, which begins each day empty on the staff room table. Taking, filling and serving take no time, and end at the final bell. Everyone involved has to have no orders, and that includes the holder.
- A teacher in its room can take it, from the table or from its holder, unless it has more spoonfuls than their size. It's never put down, and slows nobody.
- In the staff room, the holder can fill it from the pot a spoonful at a time, up to their size. Nothing is poured back.
- Anyone in its room can have a spoonful from it, which acts like one from the pot. The holder drinks from the flask while it has any, and others in the staff room drink from the pot while that has any.
- A refusal changes nothing, and says why. "Needs 2 spoonfuls" counts all the soup that the teacher could have right now.

### Rescues

- A spoonful that frees someone who's stuck is a rescue. It makes the news, and the report says who held the flask, who was freed, where and when. They get a new last call if they linger.
- A stuck teacher's card says the fewest spoonfuls that would free them now, or at size 1 when they'll be big enough for soup. "Send the flask" picks the holder, and just going to that room. If the flask is empty, or its holder is stuck or already bound there, the card says the first of those that's true. After the bell it says none of this.
- A last call also offers a spoonful, if that teacher can have one.
- The clock stops whenever someone is stuck and can have a spoonful, unless both were so of that teacher a minute before. The spoonful is then offered, and brought into view.
- "Spoonfuls left" in the report counts the pot and the flask together, and the growth chart marks every spoonful that was swallowed.

### Winding back

Three more rules always hold.

- Winding back, and then making the same moves, gives the same afternoon.
- It never goes further back than the start of the last run, or into another day.
- It never changes a best grade.

This is how it's used.

- The button beside "Run the clock", or W, goes back to the moment when the clock was last set running, and names that time. A run doesn't count until a minute has passed in it. It works while the clock is running too.
- The clock is then stopped, and people, troubles and the news are as they were. Anyone who's at their last call, and has no orders, is offered the way out again, in turn.
- Orders given since are dropped, and those that could be taken back just before that run can be taken back again.
- It costs no stars, and the report tells only what wasn't wound back. It's saved as a take-back is, so it goes ahead even if the browser can't save, and other tabs follow.
- There's nothing to wind back on a new day, or after a wind-back, a reload or another tab's save, until the clock has run again. There's nothing after the final bell.
- The rules about soup and the flask outrank it. It's refused once a spoonful has been served or poured since that run began, whether from the pot or the flask, since that soup would come back. Soup from before the run is no obstacle.
- It's refused if the flask has been taken from the table since, as it's never put down. If the flask has been handed on, it goes back only if the two were in one room when the run began, and its earlier holder could take it now. Otherwise they have to take it back first. For this, someone who was partway through a passage counts as in the room that they'd left.
- When it can't be used, it changes nothing, and a running clock runs on. The reason is in its tooltip, and a press or W shows it for a few seconds.

## What's proved

These hold for any afternoon and any sequence of moves in one tab. A move is an order, a take-back, a spoonful, a taking or filling of the flask, a minute passing or a wind-back. An order is made of steps, each of which is one passage or one job.

The proofs are about the game's rules. What the page shows is only tested, and that includes a job's size range. So are starting a day, a reload, a crash and other tabs, which can put soup back in the rare cases under [Limits](#limits). Nothing proves that a move never fails with an error.

Routes

- Everyone on an accepted route, rider or carrier, fits each passage at every minute from reaching it to leaving it.
- Each step starts where the teacher's last one ended, and only once it has ended. Every step lies between 1:00 and 3:30.
- A carrier is at least two sizes bigger than the rider at every minute of a lift.
- A route for just going to a room never sets anyone to work. That "Just go there" offers those routes is only tested.
- That a good route is offered and accepted is only tested.

Soup and growing

- A spoonful takes exactly one size off that teacher, and starts their half hour afresh. It takes one spoonful out of the pot or the flask, whichever the rules above say. It changes nobody else, and leaves their place, the clock, the orders and the finished jobs alone.
- A spoonful is allowed exactly when the rules above say, and a refusal changes nothing.
- A spoonful never cancels an order, changes the size of anyone who has orders, or gets anyone stuck.
- The soup in the pot, in the flask and swallowed adds up to what the day began with. Neither the pot nor the flask goes below empty, and no move adds to the pot. Orders, take-backs, wind-backs and time change neither amount.
- A teacher grows one size for each whole half hour since they last had soup, up to full height.

The flask and rescues

- A day begins with the flask empty on the table. It never has more spoonfuls than its holder's size.
- Once taken, it's never put down, and it's wherever its holder is. It only passes to someone in its room, when neither they nor the holder has orders. Winding back has its own rule, below.
- Taking and filling are allowed exactly when the rules above say, and a refusal changes nothing. Filling moves one spoonful from the pot. Both make the orders so far final, and change nothing else in the afternoon.
- A spoonful counts as a rescue exactly when that teacher was stuck and no longer is. It's recorded with the holder, the teacher, the place and the time. After a spoonful, a teacher is stuck exactly if they fit no way out.
- The number of spoonfuls that would free someone is the fewest after which they'd fit a way out, whether or not that much soup can reach them. There's such a number for anyone bigger than size 1.

Jobs and the grade

- A worker is in the job's room, and within its size range at every minute of the work.
- A job is taken on at most once. It's worked at for its full time, after it comes to light, and ends by its deadline.
- The jobs that are recorded as fixed are exactly those whose work has ended, each once, with who did it and when.
- The counts of fixed and missed troubles and of stuck teachers are right, and the stars follow from them as the rules above say. A teacher is stuck if they have no orders, and would be too big for every way out before they got through it. Growing after the final bell doesn't count.
- A teacher who has no orders gets a last call in the news, in the minute before they'd be stuck. That the clock then stops on the page is only tested. So are the way out that's offered, and the warning on a route that would leave someone stuck as it ends.

Winding back

- It brings back exactly the afternoon, and the orders that could be taken back, from just before the last run in which a minute passed. So it stays in the same day, and the same moves from there give the same afternoon, up to the next wind-back.
- It's refused after the final bell. On a new day, and after a reload, another tab's save or a wind-back, it's refused until a minute has passed in a new run.
- Otherwise it's only refused if the soup or the flask has changed since that run began.
- It never brings back a spoonful, or puts the flask down.
- It only hands the flask back between two people who are in one room, with no orders. They were also in one room when the run began, where someone who was partway through a passage counts as in the room that they'd left. Which hand-overs it does allow is only tested.
- It never records a grade, which only happens as a minute passes. That its save leaves the best grades alone is only tested.

The page

- A move on the page changes the afternoon just as the rules say, or not at all. A take-back only drops steps that haven't begun, and never changes the clock, the pot, the flask, a size or a finished job.
- The only buttons that start a day are in the timetable and the report. A new Monday also opens by itself when there's no save that can be read.
- The page only deletes a save after a yes in a dialog. Writing over one needs no yes, so choosing a day replaces the saved afternoon at once. That the page asks before an unsaved spoonful, taking or filling is only tested.
- Only afternoon.stet can change the afternoon or save it. A function that's added there could still put an earlier afternoon back, so a test looks for one, as below.

That last group rests on Stet's experimental model of a page.

The claims are in choices.stet, day.stet, promises.stet, sitting.stet, sizes.stet, status.stet and report.stet in site/src/rules, and in afternoon.stet, app.stet and game.stet in site/src.

## What's checked as it runs

- A saved afternoon is checked against Day's claims as it's read, and one that breaks them is set aside. A new Monday opens in its place. That covers a time outside the afternoon, a teacher whose times don't match their last step or spoonful, a flask that's too full, and a rescue with no spoonful. It doesn't stop someone from editing a save to get soup back, or to move the flask, or to move a deadline or shorten a walk within the afternoon.
- No mishap comes twice in an afternoon, and lunch and the troubles are dealt at possible times. That's checked as each day begins.

## What's only tested

- That good orders are accepted, and how long a walk takes. The route finder is compared with a search of every route.
- That the verdict on a card and the reason for a refusal are true of that teacher at that minute. In afternoons that are played at random, they're compared with a plain version of the rules. That knows every walk, and every lift in which one colleague comes straight to fetch the rider, and a card has to give the quickest of them.
- That a route says so exactly when it would strand someone, that nobody gets stuck without that warning or a last call, and that the way out that a last call offers is safe. Those are played at random too.
- That the clock stops when someone who's stuck can have a spoonful, and only the once. The rule is compared with a plain version in afternoons that are played at random, as taking, filling and serving are. What "Send the flask" and a last call offer is tested by example.
- That each day can be won with nothing missed, without the flask. Monday is played through on the page. The other days are dealt by playing them, and that play is repeated for Tuesday to Friday and for a sample of pot lucks.
- That each press of "Run the clock" begins a run, and that winding back stops the clock, brings back the news and a last call's way out, and reaches other tabs and a reload. The afternoon that it gives is also compared with a replay from 1:00, in afternoons that are played at random.
- That last calls in one minute are each offered once. Up to six at a time are answered at random on the page.
- What stays in view. The routes, the offers and the focus are measured in Chromium, in twelve windows from 320 by 320 up, and the cards at every 20 pixels of width. test/contrast.mjs reads the pixels with forced colors, light and dark. Those colors and touch are emulated, and no real phone or contrast theme has been tried.
- All that the page shows, including the report. The size range is read back for all 32 mishaps, in the list, the picture, the prompt and the warning that it's brewing.
- That only starting a day gives more soup, or pours the flask back. afternoon.tests presses every control that it finds on the page and every key in keys.stet's list, so it covers any that are added later. It does that after a spoonful, after an order, with the clock running, with the pot empty, with storage full, with soup in the flask, at a last call with someone stuck and after the bell, and goes on to the controls that a press brings up, for three presses in a row after a spoonful and two elsewhere. At a phone's size, and after a spoonful that follows a run, it tries single presses. It wouldn't find a key that isn't listed, a gesture such as a drag, or a click on something with no role, which `stet check` warns about.
- That a reload, a crash, a second tab or full storage doesn't refill the pot or move the flask, and that the best grades are kept. test/crash.mjs kills Chromium two seconds after each kind of save. A power cut hasn't been tried.

Nobody has listened to the sounds, or tried the page with a screen reader.

## Limits

A tab that's still running the version just before winding back may be unable to save after a wind-back in another tab, until it's reloaded. It then says that saving failed, and the reload loses what it couldn't save.

Each of these can undo a spoonful or a filling.

- A save takes a moment to reach the disk, and is lost if the browser is killed first. When that was tried, a kill at once lost it and one after 30 milliseconds didn't. A slow or busy disk takes longer.
- If two tabs save within a few milliseconds, one save can be lost.
- A tab that's still running a version from before saves outlasted a crash doesn't see this version's saves. Once there is one, that tab plays its own copy of the afternoon, and drops it when it's reloaded. Its grades still count.
- A tab that's still running the version just before the flask shares this one's afternoon, but counts the flask's soup as in the pot. If it saves, that soup is back in the pot, the flask is on the table, and the report forgets the rescues so far. Reloading that tab first avoids it.

## The code

| In site/src | What it has |
|-|-|
| rules/ | The game, with no vars or views. day.stet accepts or refuses each move, and routes.stet and choices.stet only propose them |
| afternoon.stet, game.stet, picks.stet, saves.stet, showing.stet | The state: the afternoon, its clock, the order being made, what's saved and which dialog is open |
| in_view.stet | What keeps the top bar and the orders off the keyboard's focus, on a small screen |
| picture/ | The school, in SVG |
| panels/, dialogs/ | The controls round it, the welcome and the report |
| stories.stet and the words files | What the page says |

It uses Stet's look, icons, dialog, tooltips, shortcuts, data_table and zoomable. It leaves out undo, so that a claim can say what a take-back or a wind-back may bring back. It leaves out toasts, which go away by themselves and would cover the routes, when the news has to stay up while the clock is stopped. A toast would also outlast the reason why winding back was refused, so that's shown under its button, and only while it's true. It leaves out tabs too, so that the report reads as one sheet.
