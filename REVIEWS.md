# Reviews

## 2027-01-08, after "Record lunch"

I tried the built page in Chromium, with real keys, clicks and taps:

- 300 drawn menus, with ties, sold-out days, least counts and dishes with no days, against a separate
  model that tries every plan. The splits, totals, backup plans and their worth all agreed.
- The lunch form with odd numbers and dates, a double click on Save, a setting typed just before it
  opens, time zones at both ends of the day, a second tab, and a phone. The sheet with print styles.
- Correcting, removing and undoing days. Exporting a dish, removing it, and importing it twice. 25 odd
  CSV files, up to 100,000 rows. Saved text that's cut short or repeats a date. Full storage.
- Large menus. 30 ordinary dishes took under a second. Eight near every limit took 23 seconds, and so
  did 30 identical ones with tiny trays. Nothing overflowed.

"Stew and Pie" below is the ticket's kitchen: 100 diners give or take 0, an oven of 5, and trays of 10.
Stew costs $2 and sold 20 and 40. Pie costs $1 and sold 10 and 30. Both are priced at $5.

### Bugs

**1. After one failed save, later lunches are reported as recorded, and lost with no warning.** It
takes full storage to begin, which is rare.

- Input: open Stew and Pie, and fill the site's localStorage with other keys. Record 2 left of Stew.
  The page says "Recorded 1 dish" and "Your changes couldn't be saved on this device". Dismiss that
  notice. Then record 4 left of Pie, at once or 75 seconds later, and reload.
- Right answer: Pie's day is stored, or the page says that it wasn't. The ticket has a recorded lunch
  outlast a reload, and a chef who is told "Recorded" won't keep the count.
- What it did: it said only "Recorded 1 dish", and the total became $136.67. After the reload, neither
  day was there, and the total was $130.00.
- It can outlast the full storage. After dismissing the notice, free the space, and set the oven to 6
  in a second tab. The first tab still shows 5. Recording Pie there says only "Recorded 1 dish", and
  stores nothing, though there's room. Without the second tab's edit, both days are stored.

**2. The lunch form vanishes if another tab removes the kitchen's last dish.** This is minor, since
nothing in it could have been saved.

- Input: with Stew as the only dish, open Record lunch and type 2 left. Remove Stew in a second tab.
- Right answer: the form stays, and a save is refused by name. README.md says that it "keeps the rows
  that it opened with, whatever another tab does".
- What it did: the form closed, and the page said "There’s nothing on the menu."

### For the owner to decide

Each of these follows the ticket or README.md, but could mislead a chef.

1. **Recording a lunch in two goes can change the trays that the form suggests.** The sample kitchen's
   sheet has 7 trays of curry and 6 of lasagne. Record 60 left of curry alone, and open the form again.
   Lasagne now starts at 7 trays, from the new split. Enter 10 left, and it's saved as 74 sold, where
   the 6 trays that were cooked sold 62.
2. **A dish that ran out while its backup cooked is recorded as "Had enough".** Stew alone, with days
   of 20 and 80 and an oven of 4, is told to start with 4 trays and cook 3 more. The page expects that
   to sell out on the busy day. Record 7 trays with 1 left, and the day isn't marked, though SPEC.md
   has sold-out days marked. The form can't say that it ran out, so it takes a correction in its tab.
3. **A new dish that wasn't cooked can be recorded as one that almost nobody wants.** Add Wrap to the
   menu with no days and no least count. Its row starts at 0 trays. Enter 0 left, and its tab says
   "Don’t cook it. Too few diners want it", with a demand of 1 portion and the sold-out warning.
   README.md marks such a day as sold out to avoid this, but that only helps a dish with other days.
4. **One tiny day can swing the advice.** Take a dish that costs $1, is priced at $5, and sold 20 to 100
   diners on three days, with trays of 10 and an oven of 10. Add a day when 2 of 2 diners chose it, and
   "Cook 2 trays" becomes "Cook 10 trays". README.md names this limit, but the page gives no hint of
   which day did it.

## 2027-01-08, a second look

**I found no new bug.** The code hasn't changed since the review above, so I didn't repeat its two. I
tried the released page in Chromium alone, where that review hadn't looked:

- 191 dishes' own tabs, each after two drawn edits, against a fresh load, the sheet and a separate
  model. The counts, reasons, ruled-out marks and 60 backup rules agreed. Average sales were within 0.2
  of a portion, and the largest gap came from an exact half portion that's rounded down.
- Odd numbers in the settings and the day form, such as "2,50", "1,200" and "1e2", and half-typed dates.
  Each was read rightly or refused. Odd names, and five other locales.
- Double clicks on Remove and Undo, eight removals in a row, and emptying the table's last page.
- Blocked storage, Back to a cached page, a frozen tab, and typing while another tab edits or removes
  that dish. 27 CSV files, with extra columns, stray quotes and very old dates.
- The sheet printed to PDF: on A4, in dark mode, with a notice showing, and with 24 dishes.
- 60 dishes of 1,000 days each, with eight on the menu. A load or an edit took a second or less.

### For the owner to decide

1. **A guess for a new dish takes today's date, and then blocks that day's lunch.** Add Wrap, whose tab
   says "a guess will do". Add a day with 40 sold, and leave its date as it starts. Put Wrap on the
   menu, and record 2 left of Stew and some of Wrap. The save is refused: "Wrap: This dish already has
   a day with that date." A chef who blanks that row loses Wrap's first real count, and the guess stays
   as what it sold. The way out is to correct or remove the guess in its tab.
2. **Some dishes' tabs are out of reach of a plain mouse.** With 12 dishes, named like "Chicken curry",
   in a window 1,366 wide, the last two tabs are past the edge. The row has no scrollbar or arrows, and
   neither the wheel nor a click on the last tab in sight moves it. The keyboard and sideways scrolling
   do. Adding a dish or reloading doesn't bring the open tab into sight.
3. **Made-up days win over real ones.** On a first visit, import four days for Chicken curry, January 4
   to 7, each with 40 sold of 420. The page says "Added 0 of the file’s 4 days" and still "Cook 7
   trays", since the sample fills the last 15 weekdays. It does say that taken dates are skipped.
4. **Ditto marks in a hand-typed file hide a day.** Import three rows with a fifth column of notes, in
   which the first two notes are just `"`. By CSV's rules, the second row is then part of a note. The
   page says "Added 2 of the file’s 2 days", and that row, which had sold out, is missing.
5. **A repeated heading gets no useful reason.** A good file with two extra columns that are both called
   "note" is refused with "Line 1 can’t be read as CSV", though the page uses neither.
6. **Saved text that can't be read has no way back in.** With just its last `}` missing, the kitchen's
   text is offered as a download. But Import refuses it, and nothing else takes it, so each dish has to
   be entered again. The days can be exported only a dish at a time, and the settings not at all.
