# How Many Lunches to Cook

This page tells a cafeteria chef how many trays of each dish to cook, from what the dish sold on past
days. It weighs wasted portions against running out, and splits one oven between the dishes on today's
menu. It also prices a backup, which is a second batch that's cooked during service. It has no server,
and keeps what you enter in your browser.

## Getting started

The page is written in Stet, whose pages are experimental. Run these from the project's top:

    stet run --watch    # serves the page, and prints its address
    stet test           # needs Node 22.15 or later, and Chromium
    stet prove
    stet release        # writes the site to site/dist

A first visit opens a sample kitchen, which expects 420 diners and has an oven of 18 trays.

1. The page opens on Chicken curry, and says "Cook 7 trays". Pick another column of the chart to see
   what that count would do.
2. Open **Today's menu**, which prints as a sheet for the kitchen. It has 7 trays of Chicken curry, 6 of
   Spinach lasagne and 5 of Fish tacos, for a total profit of $1,131.75.
3. Below that, backups are worth $57.42 a day. The curry's rule is to start with 5 trays, and to put 2
   more in the oven if you've sold 49 or more after 50 minutes.
4. Say that you cooked the sheet's 7, 6 and 5 trays. Choose **Record lunch**, enter 12 portions left of
   the curry, 5 of the lasagne and 0 of the tacos, and choose **Save**.
5. The page says "Recorded 3 dishes", and the total becomes $1,139.43. In their tabs, the curry sold
   128 today, and the tacos sold 150 and are marked as sold out.

To plan your own dish, choose **New dish**. Enter a portion's cost and price and the portions in a
tray, add some days under **Past days**, and tick **On today's menu**. Set the headcount and the oven's
space under **Today**.

## Rules

### Past days and demand

- A past day has a date, its diners and what the dish sold, which you enter as portions or as a share
  of the diners. It can't be in the future, and a dish has only one day for each date.
- A correction replaces just the day that it was made from. It's refused if another day has its date,
  or if that day has changed since, as in another browser tab.
- Today's share may be that of any past day, and old days count as much as new ones. Each share is
  tried across the headcount's "give or take", and the middle counts most.
- A dish that began as a sample always says so, even once it's renamed or its days are replaced.

### Sold-out days

- A day that sold out is marked as understating demand. Its share reads as "over 20.0%", except where
  it shows as 100.0%.
- You mark such a day yourself when you add or import it. **A recorded lunch marks it exactly when none
  was left or "It ran out" is ticked,** since more diners may have wanted the dish. If the last diner
  got the last portion, correct the day in the dish's tab.
- A sold-out day passes its weight to the days with a higher share, which is the Kaplan-Meier estimate.
  If there are none, demand is guessed to be 5 to 20% above the best day.
- Either way, its weight lands at least one whole portion above its sales, scaled to today's diners,
  however few those are. The exception is where that would be more portions than diners.
- A recommendation warns if the most popular day sold out, or else if more than half of the five most
  popular did, or of all the days if there are fewer. Days rank by their exact share, and at an equal
  share a sold-out day ranks higher. For this warning alone, a day that fed every diner counts as
  having enough.
- The warning says to cook extra once, even when the oven is full.

### Importing and exporting

- A dish's days can be exported and imported as CSV, with the columns `date`, `diners`, `sold` and
  `sold out`.
- An import takes one file. It keeps the days that were there, and skips the dates that the dish
  already has. It adds all of the other days, or none if a row is bad or they don't all fit.
- A date is written like 2027-01-31, since 1/5/2026 could be either of two days. Commas in a number have
  to group its digits in threes, as in "1,200".
- A row needs as many cells as the heading, or it may have lost its sold-out mark.
- A line may end in LF, CR LF or CR alone, and one that's empty or only spaces is skipped. A message's
  line number counts every line.

### One batch

- A recommendation is whole trays that fit in the oven. Portions sold plus portions left always equal
  portions cooked.
- The count with the most average profit wins. Of counts that earn the same to the cent, the one that
  wastes least, in tenths of a portion, wins, and then the one with the fewest trays.
- Leftovers earn nothing, and a diner who misses the dish costs just that sale. So a dish whose price
  is no more than its cost gets no trays, beyond any least count. A subsidized kitchen should add the
  subsidy to the price.
- The chance of selling out is the chance that at least one diner is turned away.

### Backups

- A backup has one size, and is decided from one count of sales, which can mislead. Diners don't wait
  for it. The first batch and the backup may each fill the oven.
- Its rule may be to cook it whatever has sold, as when the oven is full and the count comes before any
  sales.
- Its worth is the profit of the best plan with a backup, less that of the best plan without. If the
  two earn and waste the same, the one batch wins.

### Today's menu

- A dish is on the menu or off it. One that's off it is planned by itself, with the whole oven, and
  takes no space from the others. New dishes start off it, and so do those that were saved before
  there was a menu.
- A dish has a least count of 0 to 40 trays, which applies only on the menu. There it gets at least
  that many, even at a loss. If the least counts exceed the oven, there's no plan.
- A dish with no past days gets exactly its least count, and no backup or figures. The totals leave it
  out, and are sums of the other figures as they're shown.
- The split of the oven with the most total profit wins. Ties go to less total waste, then to fewer
  trays in all, and then to more trays for the earliest dish that differs.
- What the least counts cost is the profit of the best split without any, less the split's. So it
  includes the space that a dish with no past days takes, and not what that dish would earn.
- In a second plan, any dish may have a backup, and pays its own extra cost. The first batches keep
  their least counts and fit the oven together, and the backups fit it together too. This plan is only
  offered if it has a backup, and the backups' worth is its total profit, less the split's.
- That plan is chosen as the split is, by the trays that are cooked before service, except that having
  fewer dishes with a backup comes just after less waste. If two plans still tie, the one with fewer
  backup trays wins, and then the one with the larger backup for the earliest dish that differs.
- A dish's own tab agrees with the sheet. Its chart marks the counts that its least count or the other
  dishes' trays rule out, and only the backup plan's own steps may call for one of those. With no plan,
  every count is ruled out, and the backup's panel is hidden.
- That tab only prices a backup for another first batch if that batch fits beside the other dishes in
  both plans, and only in the space that their backups leave.

### Recording lunch

- Whenever the sheet has a plan, **Record lunch** opens one form. Its date starts as today, and its
  diners as the expected headcount.
- Each of the menu's dishes has a row. The trays cooked in all, from 0 to 80, start as the split's
  count. The portions left start blank, and "It ran out" starts unticked.
- Once any of the menu's dishes has a day for today, every row's trays start blank, and the form says
  why: the split has taken that day in, and may no longer be what was cooked.
- A row is filled if it has its portions left or is ticked. But one of 0 trays with 0 left never is,
  since **only a dish that was cooked gets a day.**
- Saving adds an ordinary past day to the dish of each filled row, and skips the other rows. The
  portions sold are those in its trays, at their size when it's saved, less those left.
- **A save records every filled row, or none. It never changes a day that was already there, a dish
  that's off the menu, or any setting.**
- A save is refused if the date is in the future, the date or the diners are missing, or no row is
  filled. It's also refused if a filled row lacks its trays or its portions left, has more left than was
  cooked, or sold more portions than there were diners, or if its dish has that date already or a full
  history.
- The form keeps the rows that it opened with, whatever another browser tab does. A filled row is
  refused if its dish has since been removed or taken off the menu.
- A refusal gives the first fault from the top of the form, names the dish if there is one, and keeps
  what was typed.
- The browser itself stops a number that a field doesn't take, such as 81 trays or 2.5 portions. It
  points at that field, even in a row that would be skipped.

### Storing your work

- **The page never shows a change that isn't stored without saying so.** The notice says what to do,
  stays at the top of the window, and can't be dismissed. It doesn't print with the sheet.
- A save or an import says "Recorded" or "Added" only if it was stored. The next save that works stores
  the earlier changes too, and so does **Try again**. A reload loses them.
- **If another browser tab saves meanwhile, its kitchen wins.** This tab shows that one, drops all of
  its own unstored changes, and says that they're lost until you dismiss the notice. If what was stored
  is only cleared or damaged, this tab keeps its changes.
- If what's saved can't be read, the page begins again with the sample kitchen, and a notice offers the
  text as a download, exactly as it was saved. The offer stays until you discard the text and confirm
  it. If it happens again, each text has a notice of its own.

### On the screen

- The sheet shows today's date, with or without a plan, and keeps up if it's left open overnight.
- Clicks alone reach every one of the page's tabs. They wrap, except on a screen that's too narrow for
  two columns. There they keep to one row, which scrolls to put the open one in the middle, with its
  neighbors showing. A name that's too long for that is cut short.
- On such a screen, the menu has today's headcount and oven first, then the plan with its backups, and
  then the list of dishes to tick.

## Limits

- The page takes up to 10,000 diners, 1,000 days for a dish, 40 trays of 500 portions, and amounts of
  1,000. With all of those at once, a dish takes about two seconds to work out.
- The whole menu is worked out again after each edit, and the page waits for it. Eight dishes take
  about 0.15 seconds in Chromium, for 420 diners, 250 days a dish and an oven of 40. At all of the
  limits above, they take 3 to 20 seconds.
- A typed share is kept as whole portions.
- Every past day counts the same, however few its diners, so an odd day is best removed.
- Diners who miss a dish don't switch to another.
- Each time that the lunch form opens, its diners start at the expected headcount, even in a second go.
- The lunch form closes if another browser tab removes the kitchen's last dish.
- A guess that's dated today is corrected in its dish's tab, since Record lunch won't replace it.
- An import doesn't replace a sample's made-up days. A lone quotation mark in a file can hide rows, and
  no heading may be repeated. Unreadable saved text can't be imported.
- A reload loses a half-filled form, and a killed browser can lose its last minute of saves.
- After a device wakes on a new day, the sheet's date can take up to a minute to catch up.

## What is proved, and what is only tested

### Proved

These hold for every input on which the code returns an answer. They're about what the page works out
and holds while it's open. None says that the browser has stored a change, or that the page tells you
when it hasn't.

- **Past days.** Once a form or a file has passed its own checks, such as for a future date, a dish
  never has two days with the same date. A new day is refused only if its date is taken or the history
  is full, an import only if its new days don't fit, and a correction only as its rule says. Each
  changes just what its rule says, and a refusal changes nothing.
- **Demand.** A dish with a past day always has a spread of demand, which tries each likely share at 21
  evenly spaced headcounts. The spread is above any number of portions at least as often as the past
  days' sales were, scaled to the headcount, and just as often if none sold out.
- **Sold-out days.** Such a day still counts, as at least one portion more than it sold, short of more
  portions than diners. Each likely share is that of a day that had enough, or is higher than any past
  day's, or is 100%. One batch that's no larger, per diner, than what once sold out never gets a 0%
  chance of selling out, unless it has a portion for everyone who's expected.
- **The sold-out warning.** A dish gets it exactly when its rule says so, with the right reason and
  count of days. It always does if every day ran short, and never does if none did.
- **One batch, off the menu.** The recommendation is whole trays that fit, beats every other count as
  the rules say, and is never a loss. The portions add up at each possible lunch, with or without a
  backup, and in the averages after they're rounded.
- **Its figures.** The profit is the average takings over the spread, less the cost of all that's
  cooked, to the nearest cent. Portions sold and diners turned away are averages to the nearest tenth.
  The chance of selling out is to the nearest percent, but is only 0% or 100% if that's exact.
- **A backup, off the menu.** It's whole trays that fit, never lowers the profit, and never feeds a
  diner who came before it was ready. It's only recommended if it earns more than the best single
  batch, or the same with less waste. Its profit, portions and chances are those of keeping to its rule
  at every likely rush. If it can be ready in time, no other number of sales to wait for, and no other
  size, does better for that first batch. Nor does going without.
- **The menu's plans.** They have just the dishes that are on it, in the order of the tabs. There's no
  plan exactly when the least counts exceed the oven, and the excess is right. Both plans fit the oven,
  keep the least counts, and give a dish with no past days nothing more.
- **The best split.** Each dish has the figures that it would have by itself with that many trays, and
  no other split wins under the rules, ties included. The backup plan is only offered if it has a
  backup, and the profit that's given for it is never below the split's.
- **Recording lunch.** Once the browser has accepted each field, a save is refused exactly when the
  rules say so, or if two filled rows are for one dish, which the form never makes. A refusal changes
  nothing. Otherwise each filled row's dish gains just one day, with the right date, diners, sales and
  sold-out mark, and the number of dishes recorded is right. Nothing else changes, and no dish gains a
  day unless it's on the menu and was cooked.
- **Unreadable text.** The page only deletes it after you've said yes to a question.

### Only tested

- A day's share is proved to the nearest portion at its own headcount. Scaling it to another is tested.
- How far above its sales a sold-out day's demand is put is tested against the textbook's formula, and
  the guesses are tested to be 5 to 20% higher. A slow model ranks drawn days, and checks the warning.
- The proofs about a backup take as given when diners arrive, which is tested. A slow model also serves
  each rush one diner at a time, and checks a backup's figures and its rule.
- Only tests check a backup's worth, what another count would gain or lose, the sheet's totals, what
  the least counts cost, which counts are ruled out, and that a menu that fits always gets an answer.
- The menu's backup plan is compared with trying every plan. That checks that it's offered whenever it
  pays, is the best of all that fit, and has the right profit and other figures.
- Page tests check that the rules get what you entered, and that a backup gets the single batch's
  spread and recipe. They also check that a dish's tab gives the right reason, and agrees with the
  sheet, or off the menu shows its own plan.
- Tests check which reason and dish a refused lunch names, what its form starts with and keeps, that
  it's saved against another browser tab's latest changes, and which day is today.
- The rest of "Storing your work" is only tested, including that a save doesn't write over unreadable
  text, and that the right text is deleted. Two browser tabs take drawn steps while the storage fills
  and empties, and what each shows and says is compared with what's stored.
- The sums are tested not to overflow at the page's limits, and each is also checked as it runs.
- Reading and writing CSV, Undo, removing a dish, the forms and all that's drawn are only tested.

## The code

It's all in site/src, where a file's tests and styles have its name. The tests share helpers.tests and
page_helpers.tests. The rules have no vars or views, and are best read in this order:

- `history` has a dish's past days, and `days_csv` reads and writes their file.
- `shares` and `spread` turn those into likely demand, and `doubt` decides the sold-out warning.
- `service` and `advice` price one batch, and `rush` and `backup` price a second.
- `kitchen` is all that's saved, and `sample` is the kitchen of a first visit.
- `prospect` has one dish's figures, and `split` and `menu` share the oven between the dishes.
- `recommendation` is what a dish's own tab advises, and `lunch` is what Record lunch saves.
- `proofs/` has the lemmas behind the best backup and the best split.

The rest is the page, which `app` puts together:

- `state` has the chef's edits. `saving` stores them and recovers from a failed save, of which
  `unstored` tells. `unreadable` finds and offers saved text that can't be read.
- `navigation` knows which tab is open, `dishes` draws the tabs, and `today` gives the date.
- `results` decides what a dish shows off the menu, in its plan, or with no plan. It draws `verdict`,
  `tray_chart`, `demand_chart` and `backup_panel`.
- `history_panel` lists the past days, which `day_form` edits and `transfer` imports and exports.
- `menu_sheet` is the sheet, with its `menu_table`, `oven_picture` and `lunch_form`.
- `inputs` has the settings, `number_field` has each number's limits, and `words` has the wording of
  figures and refusals.

The page uses Stet's look, icons, data tables, dialogs, toasts, tabs, menus, tooltips and uploads.
There's no part for charts, so those are drawn here. It leaves out these parts:

- Changes that aren't stored don't get a toast, since a toast can be dismissed.
- The data table's editable grid isn't used, since a day's portions and share follow each other in a
  form, and the menu's settings include dishes that aren't in its table. The lunch form's rows are
  plain fields, which are all open at once on a phone, and are checked and saved together.
- There's no need for extra/undo, since a toast undoes a removed day, and removing a dish asks first.
- Panes, sortable, combobox and shortcuts aren't used, since a few dishes on one scrolling page need
  nothing resized, reordered or searched.
