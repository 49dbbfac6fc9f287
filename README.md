# How Many Lunches to Cook

A page that tells a cafeteria chef how many trays of a dish to cook, and what a second batch during
service would be worth. It splits one oven between the dishes on today's menu. It has no server, and
keeps what you enter in your browser. It's written in Stet, whose pages are experimental.

    stet run --watch    # serves the page, and prints its address
    stet test           # needs Node 22.15 or later, and Chromium
    stet prove
    stet release        # writes the site to site/dist

## Using it

1. Try a sample dish, or choose **New dish**. Enter today's headcount, the oven's space, a portion's
   cost and price, and the portions in a tray.
2. Under **Past days**, add what the dish sold, as portions or as a share of diners, and say if it
   sold out. You can import and export the days as CSV.
3. Read the recommendation. Pick another column of the chart to see what that count would do.
4. If you can cook during service, follow the backup's rule, such as "Start with 5 trays. If you've
   sold 49 after 50 minutes, cook 2 more."
5. Open **Today's menu** to choose the dishes that share the oven, and the least trays of each. It
   splits the oven between them, and prints as a sheet for the kitchen.
6. After service, choose **Record lunch** on the sheet, and enter what's left of each dish. Tick any
   that ran out along the way.

Clicks alone reach every tab. The tabs wrap, except on a screen too narrow for two columns. There they
keep to one row, which scrolls to put the open one in the middle, with its neighbors showing beside it.
A name that's too long for that is cut short.

## Today's menu

- A dish is on the menu or off it, and has a least count of 0 to 40 trays, which applies only on the
  menu. A dish that's off it is planned by itself, with the whole oven, and takes no space from the
  others. New dishes start off it, and so do those that were saved before there was a menu.
- Each of the menu's dishes gets at least its least count, even at a loss. The split with the most
  total profit wins. Ties go to less total waste, then to fewer trays in all, then to more trays for
  the earliest dish that differs. Totals are sums of the figures as they're shown.
- A dish with no past days gets exactly its least count, and no backup or figures. The totals leave
  it out. If the least counts exceed the oven, there's no plan.
- In a second plan, any dish may have a backup, and pays its own extra cost. The first batches keep
  their least counts and fit the oven together, and the backups fit it together too. It's chosen as
  the split is, except that fewer backups comes just after less waste, and is only offered if it has
  a backup. The backups' worth is its total profit, less the split's.
- A dish's own tab agrees with the sheet. Its chart marks the counts that its least count or the
  other dishes' trays rule out, and only the backup plan's own steps may call for one of those. The
  sold-out warning still says to cook extra once, even when the oven is full.
- The sheet shows today's date, with or without a plan, and keeps up if it's left open overnight.
- On a phone, or any screen too narrow for two columns, today's headcount and oven come first, then
  the plan with its backups, and then the list of dishes to tick.

The menu's ticket left these open, and the owner has since agreed to them:

- In the backup plan's ties, "fewer backups" counts the dishes that have one, and "trays" are those
  cooked before service, as for a dish by itself. If two plans still tie, the one with fewer backup
  trays wins, and then the one with the larger backup for the earliest dish that differs.
- What the least counts cost is the best split without any, less the split. So it includes the space
  that a dish with no past days takes, and not what that dish would earn.
- With no plan, a dish's chart marks every count as ruled out, and its backup panel is hidden.
- On the menu, a dish's tab only prices a backup for another first batch if that fits beside the other
  dishes in both plans, and only in the space that their backups leave.

## Recording lunch

- Whenever the sheet has a plan, **Record lunch** opens one form for the date, the diners who came,
  and each of the menu's dishes. A dish's row has the trays cooked in all, from 0 to 80, the portions
  left, and a tick, "It ran out". They start as today, the expected headcount, the split's count, blank
  and unticked.
- Once any of the menu's dishes has a day for today, every row's trays start blank, and the form says
  why: the split has taken that day in, and may no longer be what was cooked.
- A row is filled if it has its portions left or is ticked. But one of 0 trays with 0 left never is,
  since that dish wasn't cooked.
- Saving adds a past day to the dish of each filled row, and skips the other rows. The portions sold are
  those in its trays, less those left. It's then a day like any other.
- **Only a dish that was cooked gets a day. It's marked as sold out exactly when none was left or it's
  ticked,** since more diners may have wanted it. If the last diner got the last portion, correct the
  day in the dish's tab.
- A save is refused if the date is in the future, the date or the diners are missing, or no row is
  filled. It's also refused if a filled row lacks its trays or its portions left, has more left than was
  cooked or sold more portions than there were diners, or if its dish has that date already or a full
  history. A refusal gives the reason, names the dish if there is one, and keeps what was typed.
- **A save records every filled row, or none.**
- **It never changes a day that was already there, a dish that's off the menu, or any setting.**

The ticket left these open, and the owner has since agreed to them:

- The form keeps the rows that it opened with, whatever another tab does, short of removing the last
  dish. A filled row is refused if its dish has since been removed or taken off the menu. Trays count at
  their size when it's saved.
- Of several faults, a refusal gives the first, from the top of the form.
- The browser itself stops a number that a field doesn't take, such as 81 trays or 2.5 portions, and
  points at that field, even in a row that would be skipped.

## When a change can't be stored

- **The page never shows a change that isn't stored without saying so.** The notice says what to do,
  stays at the top of the window, and can't be dismissed. It doesn't print with the sheet.
- A save or an import says "Recorded" or "Added" only if it was stored. The next save that works stores
  the earlier changes too, and so does **Try again**. A reload loses them.
- **If another tab saves meanwhile, its kitchen wins.** This tab shows that one, drops all of its own
  unstored changes, and says that they're lost until the chef dismisses the notice.
- If what was stored is only cleared or damaged, this tab keeps its changes.

## Where the brief was silent

- Leftovers earn nothing, and a diner who misses the dish costs just that sale. So a dish whose
  price is no more than its cost gets no trays, beyond any least count. A subsidized kitchen should
  add the subsidy to the price.
- Today's share may be that of any past day, and old days count as much as new ones.
- A sold-out day passes its weight to the days with a higher share (the Kaplan-Meier estimate). If
  there are none, demand is guessed to be 5 to 20% above the best day. Either way, its weight lands
  at least one portion above its sales, scaled to today's diners, unless that's more portions than
  diners.
- A sold-out day's share reads as "over 20.0%", except where it shows as 100.0%.
- The recommendation warns if the most popular day sold out, or else if more than half of the five
  most popular did (of all the days, if there are fewer). Days rank by their exact share, and at an
  equal share a sold-out day ranks higher. For this warning alone, a day that fed every diner counts
  as having enough.
- The chance of selling out is the chance that at least one diner is turned away.
- Each batch may fill the oven.
- A backup has one size, and is decided from one count of sales, which can mislead. Diners don't
  wait for it. Its worth is the best plan with a backup, less the best plan without. Its rule may
  be to cook it whatever has sold, as when the oven is full and the count comes before any sales.
- If a backup earns and wastes the same as one batch, the one batch wins.
- A dish that began as a sample always says so, even once it's renamed or its days are replaced.
- If what's saved can't be read, the page begins again with the sample kitchen, and a notice offers
  the text as a download, exactly as it was saved. The offer stays until the chef discards the text
  and confirms it. If it happens again, each text has a notice of its own.
- An import takes one file, and all of it or none. A day can't be in the future.
- An imported line may end in LF, CR LF or CR alone, and one that's empty or only spaces is skipped.
  Commas in a number have to group its digits in threes, as in "1,200". A row needs as many cells as
  the heading, or it may have lost its sold-out mark. A message's line number counts every line.

## Limits

- A typed share is kept as whole portions.
- A sold-out day adds a whole portion, however small the headcount.
- Every past day counts the same, however few its diners, so an odd day is best removed.
- Diners who miss a dish don't switch to another.
- A reload loses a half-filled form, and a killed browser can lose its last minute of saves.
- The lunch form closes if another tab removes the kitchen's last dish.
- A guess that's dated today is corrected in its dish's tab, since Record lunch won't replace it.
- An import doesn't replace a sample's made-up days.
- A lone quotation mark in a file can hide rows, and no heading may be repeated.
- Unreadable saved text can't be imported.
- After a device wakes on a new day, the sheet's date can take up to a minute to catch up.
- An imported date is written like 2027-01-31, since 1/5/2026 could be either of two days.
- The page takes up to 10,000 diners, 1,000 days for a dish, 40 trays of 500 portions, and amounts of
  1,000. With all of those at once, a dish takes about two seconds to work out.
- A menu of eight dishes takes about 0.15 seconds in Chromium, for 420 diners, 250 days a dish and an
  oven of 40. With eight dishes at all of the limits above, it takes 3 to 20 seconds. The whole menu
  is worked out again after each edit, and the page waits for it.

## Its rules

**Proved,** for every input on which the code returns an answer. These proofs are about what the page
works out and holds while it's open. None says that the browser has stored a change, or that the
page tells you when it hasn't.

Demand
- A dish with a past day always has a spread of demand. It tries each likely share of diners at 21
  headcounts, which go evenly across the "give or take" and count most in the middle.
- A sold-out day still counts, but its sales are never taken for its demand. Each likely share is that
  of a day that had enough, or is higher than any past day's, or is 100%.
- The spread never understates the past. It's above any number of portions at least as often as the
  past days' sales were, scaled to the headcount, and just as often if none sold out. A sold-out day
  counts as one portion more than it sold, unless that's more portions than diners.
- One batch that's no larger, per diner, than what sold out on a past day never gets a 0% chance of
  selling out, unless it has a portion for everyone who's expected.

The sold-out warning
- A dish gets it exactly when the rule under "Where the brief was silent" says so, with the right
  reason and count of days. It always does if every day ran short, and never does if none did.

One batch, for a dish that's off the menu
- A recommendation is whole trays that fit in the oven.
- Portions sold plus portions left equal portions cooked. That holds for each possible lunch, with
  or without a backup, and for the averages after they're rounded.
- No tray count that fits the oven earns more than the recommended one. Of counts that earn the same
  to the cent, the one that wastes least, in tenths of a portion, wins, and then the one with fewest
  trays. A loss is never recommended.
- The profit is the average takings over the spread, less the cost of all that's cooked, to the
  nearest cent. Portions sold and diners turned away are the spread's averages, to the nearest tenth.
- The chance of selling out is the part of the spread that's above what's cooked, to the nearest
  percent, except that it's only 0% or 100% if that's exact.

A backup, for a dish that's off the menu
- It's whole trays that fit in the same oven as the first batch.
- Having the option never lowers the profit, and it never feeds a diner who came before it was ready.
- It's only recommended if it earns more than the best single batch, or the same with less waste.
- Its profit, portions, chance of selling out and chance of being cooked are those of keeping to its
  rule at every likely lunch.
- If it can be ready before service ends, each first batch gets its best rule. No other number of sales
  to wait for, and no other size of backup, earns more to the cent, or the same with less waste. Nor
  does going without.

Today's menu
- Its plans have just the dishes that are on it, in the order of the tabs, so one that's off it takes
  no space. There's no plan exactly when their least counts exceed the oven, and the excess is right.
- In either plan, the first batches together fit the oven, and so do the backups. Each dish gets at
  least its least count. One with no past days gets exactly that, and no backup or figures.
- In the split, each dish has the figures that it would have by itself with that many trays.
- No split that fits and keeps the least counts earns more, or earns the same with less waste. Further
  ties go to fewer trays, and then to the earliest dish.
- The backup plan is only offered if it has a backup, and the profit given for it is never below the
  split's. That this profit is right is only tested.

Past days, once the form or the file has passed its own checks, such as for a future date
- A dish never has two days with the same date. A new day is refused only if its date is taken or the
  history is full, and an import only if its new days don't fit. A refusal changes nothing.
- A correction replaces just the day that it was made from. It's refused only if another day has its
  date, or if that day has changed since, as in another tab.
- An import keeps the days that were there, adds each new date, and adds nothing else.

Recording lunch, once the browser has accepted each field
- A save is refused exactly when one of the reasons under "Recording lunch" applies, or two filled
  rows are for one dish, which the form never makes. A refusal changes nothing.
- Otherwise each filled row's dish gains just one day, with the form's date and diners. Its portions
  sold plus those left equal those in its trays, and it's marked as sold out exactly when none were
  left or it's ticked. The count of dishes recorded is that of the filled rows.
- No setting changes, and nor does any day that was there. A dish doesn't change at all if it's off
  the menu, has no filled row, or had no trays cooked.

Saved text that can't be read
- The page only deletes it after the chef has said yes to a question. That a save doesn't write over
  it, and that the right text is deleted, are only tested.

**Only tested,** which is where those proofs stop:

- Scaling a day's sales to another headcount. Its share of diners is only proved to the nearest portion
  at its own headcount.
- How far above its sales a sold-out day's demand is put. Its split among the higher days is compared
  with the textbook's formula, and the guesses are tested to be 5 to 20% higher.
- When diners arrive during service, which the proofs about a backup take as given.
- The subtraction that gives a backup's worth, and what another count would gain or lose.
- That the menu's backup plan is offered whenever it pays, is the best of all that fit, and has the
  figures that its rules would give. It's compared with trying every plan.
- That a menu whose least counts fit always gets an answer, the totals that the sheet shows, what the
  least counts cost, and which counts are ruled out.
- That a dish's tab agrees with the sheet and gives the right reason, and that one that's off the menu
  is shown its own plan.
- That the page hands the rules what the chef entered, and gives the backup the same spread and
  recipe as the single batch.
- Which reason and dish a refused lunch names, what its form starts with and keeps, that it's saved
  against another tab's latest changes, and which day is today, there and on the sheet.
- All of "When a change can't be stored". Two tabs take drawn steps while the storage fills and
  empties, and what each shows and says is compared with what's stored.
- That the sums don't overflow at the page's limits. Each is also checked as it runs.
- Reading and writing CSV, saving, Undo, removing a dish, the forms, and all that's drawn, such as the
  warning, a sold-out day's mark, the offer of unreadable text, and which tabs are in sight.

A slow model also serves each lunch one diner at a time, and checks a backup's figures and its rule.
Another ranks drawn days, and checks the warning that the page shows.

## The code

It's all in site/src. The rules have no vars or views, and are best read in this order: `history`,
`shares`, `doubt`, `spread`, `service`, `advice`, `rush`, `backup`, `split`, `menu`, `lunch`.
`kitchen` is what's saved, `state` changes it, and `app` puts the views together. `proofs/` has the
lemmas behind the best rule and the best split.

The page uses Stet's look, icons, data tables, dialogs, toasts, tabs, menus, tooltips and uploads.
There's no part for charts, so those are drawn here. It leaves out:

- toasts for changes that aren't stored, since a toast can be dismissed;
- the data table's editable grid, since a day's portions and share follow each other in a form, and
  the menu's settings include dishes that aren't in its table. The lunch form's rows are plain fields,
  which are all open at once on a phone, and are checked and saved together;
- extra/undo, since a toast undoes a removed day, and removing a dish asks first;
- panes, sortable, combobox and shortcuts, since a few dishes on one scrolling page need nothing
  resized, reordered or searched.
