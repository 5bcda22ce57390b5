# Soup in the Staff Room

Something got into the lunch, and six teachers now range from full height to the size of a crouton. Keep the school running until the final bell, by matching each emergency to someone of the right size.

It's a web page of HTML and SVG, written in Stet. Stet's pages are experimental, and this one has only been tried in Chromium. It needs Node 22.15 or later to run or test.

    stet run --watch    # serves it at http://127.0.0.1:8080
    stet test           # runs the tests
    stet prove          # proves the claims

## How to play

1. Pick a trouble, or leave the one that's picked for you. It shows the sizes that can fix it, and its deadline.
2. Pick a teacher. Each card says whether they could do it, and how many spoonfuls it would take.
3. Pick a route: by corridor, hatch, pipe or mouse hole, or carried by a big colleague.
4. Run the clock. It stops by itself when you're needed.

Pick any room to move someone there ahead of trouble that's brewing. At 3:30 you get a report. There are five days, each harder than the last, and a pot luck that's new every time. The browser keeps your afternoon and your best grades, and `?` shows the rules and the keys.

## The rules

The brief has three.

- A route is accepted only if the teacher will still fit each passage on reaching it.
- Each spoonful lowers size by exactly one step, and the pot never refills.
- A job is done only by someone within its shown size range.

It left the rest open, and this is what was decided.

- Sizes go from 1 to 5. A mouse hole takes size 1, a pipe up to 2 and a hatch up to 3. Everyone grows a size each half hour.
- A teacher has to fit a passage until they're out of its far end, and to stay in range for the whole of a job. Someone who's too small waits beside the job to grow, if there's time.
- Soup is only for a teacher who's in the staff room with no orders, and who's bigger than size 1. It starts their half hour afresh.
- Small teachers are slow in corridors and on stairs. A carrier has to be at least two sizes bigger than the rider, all the way.
- A new order starts when a teacher's earlier ones end. Orders can be taken back until the clock runs or soup is served.
- Someone who outgrows the drain, the burrow or a place in the roof is stuck there. The clock stops for a last call first, and a route that would strand them says so.
- Three stars need every trouble fixed and nobody stuck. Two need three quarters fixed, and one needs half.

## What's proved

These hold for any afternoon and any sequence of spoonfuls, orders and minutes, for calls that return. The claims are in day.stet, promises.stet, sizes.stet and report.stet, in site/src/rules.

- Everyone on an accepted route, rider or carrier, fits each passage at every minute from reaching it to leaving it.
- Each step of an order starts where the teacher's last one ended, and no sooner.
- A spoonful takes exactly one size off that teacher and one spoonful out of the pot, and changes nobody else. It's served exactly when the rules above allow it, and a refusal changes nothing.
- Orders and time leave the pot as it was, and it never goes below empty.
- A worker is in the job's room, and within its size range at every minute of the work. A job is only recorded as fixed by someone who's within the range at that minute.
- A carrier is at least two sizes bigger than the rider at every minute of a lift.
- Between spoonfuls nobody shrinks, or grows more than one size in half an hour, and everyone is back to full height within two hours.
- The top grade is given exactly when the counts say that everything was fixed and nobody is stuck. Counting them is only tested.

## What's only tested

- That good orders are accepted, and how long a walk takes. The route finder is compared with a search of every route.
- That each job is done once and by its deadline, in afternoons that are played at random.
- That each day can be won with nothing missed. Monday is played through on the page. The other days are dealt by playing them, and that play is repeated for Tuesday to Friday and for 25 pot lucks.
- All that the page shows, including that the size range on the screen is the one that the rules use, the last call, and the report.
- That taking back an order or reloading doesn't refill the pot. Starting a day again does begin with a new pot.

Nobody has listened to the sounds, or tried the page with a screen reader. Two tabs play separately, and the one that saved last is the one that's remembered.

## The code

| In site/src | What it has |
|-|-|
| rules/ | The game, with no vars or views. day.stet accepts or refuses each move, and routes.stet and choices.stet only propose them |
| game.stet, picks.stet, saves.stet, showing.stet | The state: the afternoon, the order being made, what's saved and which dialog is open |
| picture/ | The school, in SVG |
| panels/, dialogs/ | The controls round it, the welcome and the report |
| stories.stet and the words files | What the page says |

It uses Stet's look, icons, dialog, tooltips, shortcuts, data_table and zoomable. It leaves out undo, so that a claim can say what a take-back may bring back. It leaves out toasts, which go away by themselves and would cover the routes, when the news has to stay up while the clock is stopped. It leaves out tabs too, so that the report reads as one sheet.
