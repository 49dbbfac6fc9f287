# How Many Lunches to Cook

A page that tells a cafeteria chef how many trays of a dish to cook, and what a second batch during
service would be worth. It has no server, and keeps what you enter in your browser. It's written in
Stet, whose pages are experimental.

    stet run --watch    # serves the page, and prints its address
    stet test           # needs Node 22.15 or later, and Chromium
    stet prove
    stet release        # writes the site to site/dist

## Using it

1. Try a sample dish, or choose **New dish**. Enter today's headcount, the oven's space, a portion's
   cost and price, and the portions in a tray.
2. Under **Past days**, add what the dish sold, as portions or as a share of diners, and say if it
   sold out. You can import and export the days as CSV.
3. Read the recommendation. Pick another column of the chart to see what that count would do.
4. If you can cook during service, follow the backup's rule, such as "Start with 5 trays. If you've
   sold 49 after 50 minutes, cook 2 more."

## Where the brief was silent

- Leftovers earn nothing, and a diner who misses the dish costs just that sale. So a dish whose
  price is no more than its cost gets no trays. A subsidized kitchen should add the subsidy to the price.
- Today's share may be that of any past day, and old days count as much as new ones. A share that's
  typed is kept as whole portions.
- A sold-out day passes its weight to the days with a higher share (the Kaplan-Meier estimate). If
  there are none, demand is guessed to be 5 to 20% above the best day, and the page says so.
- The chance of selling out is the chance that at least one diner is turned away.
- Each dish is planned by itself, with all of the oven's space. Each batch may fill the oven.
- A backup has one size, and is decided from one count of sales, which can mislead. Diners don't
  wait for it. Its worth is the best plan with a backup, less the best plan without.
- The page takes up to 10,000 diners, 1,000 days for a dish, 40 trays of 500 portions, and amounts of
  1,000. With all of those at once, it takes about two seconds to work out.

## Its rules

**Proved,** for every input on which the code returns an answer:

- A recommendation is whole trays that fit in the oven, and so is a backup batch.
- Portions sold plus portions left equal portions cooked. That holds for each possible lunch, with
  or without a backup, and for the averages after they're rounded.
- No tray count that fits the oven earns more than the recommended one. Of counts that earn the same
  to the cent, the one that wastes least wins. A loss is never recommended.
- A single batch's profit is its average takings over the spread of demand, less the cost of all
  that's cooked, to the nearest cent.
- The shares behind the forecast never take a sold-out day's sales for its demand. Each comes from a
  day that had enough, or is above every day's, or is 100%. The sold-out days' weight isn't dropped.
- Having the option of a backup never lowers the profit. A backup never feeds a diner who came
  before it was ready.
- A dish has one day for each date, and a day or an import that its history refuses changes nothing.

**Only tested:**

- That a sold-out day's weight goes only to higher shares, and that the page marks such a day.
- Turning the shares and the headcount into the spread of demand, and the chance of selling out.
- When diners arrive, a backup's profit, and that its rule is the best one. The last two are compared
  with a slow model that tries every rule, one diner at a time.
- That the sums don't overflow at the page's limits.
- Reading and writing CSV, saving, the forms, and all that's drawn.

## The code

It's all in site/src. The rules have no vars or views, and are best read in this order: `history`,
`shares`, `spread`, `service`, `advice`, `rush`, `backup`. `kitchen` is what's saved, `state` changes
it, and `app` puts the views together.

The page uses Stet's look, icons, data tables, dialogs, toasts, tabs, menus, tooltips and uploads.
There's no part for charts, so those are drawn here. It leaves out:

- the data table's editable grid, since a day's portions and share follow each other in a form;
- extra/undo, since a toast undoes a removed day, and removing a dish asks first;
- panes, sortable, combobox and shortcuts, since a few dishes on one scrolling page need nothing
  resized, reordered or searched.
