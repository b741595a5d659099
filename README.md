# Can These Datasets Join?

This page helps you to combine tables that share no column, such as school results and bus service. It finds the columns whose codes overlap, and lets you *hop* from one table to the next. Your hops form a *trail*, which makes one combined table. At each hop, the page shows how many rows are lost or repeated, and which codes are to blame.

You can paste your own tables, or browse the portal of Alder Bay, a made-up town. There's no server, so your tables stay in your browser.

## Running it

You need Stet and Node 22.15 or later. The first command serves the page at http://127.0.0.1:8080. Stet's pages are experimental, and this one has only been tried in Chromium.

    stet run --watch    # serves it, and shows each change
    stet prove          # proves the claims
    stet test           # runs the tests, a few of them in Chromium
    stet release        # writes the site to site/dist

## An example

1. Press *Add your own tables*, type the name Buses, paste these rows, and press *Add, then paste another*.

       school,route
       011,Red
       011,Blue
       12,Red
       013,Green

2. Type the name Schools, paste these rows, and press *Add*.

       school,pupils
       011,120
       012,90
       013,60

3. The map now has Schools at its center. The card for Buses says "3 → 3 rows" and "1 lost · 1 repeated". Press its *Hop*.
4. Look under *Your trail*. The hop has 3 rows before, 1 lost, 1 extra copy and 3 rows after.
   - The failed code is "012 differs from “12” by leading zeros (1 row)".
   - School 011 has two buses, so a warning says "This hop repeats 1 row of your trail. Adding up their numbers would double count." It adds that "pupils would add up to 300 in place of 180."
5. Press *Match them*, which ignores leading zeros. Now no row is lost, and the combined table has 4 rows. You can search it, see which of its *Totals* can be trusted, plot one column against another under *Compare*, or *Download* it as CSV.

Pick any table to center it among those that it matches. A card's *Preview* shows the counts, failed codes and warning before you take its hop. If two tables have no card for each other, choose them at the top and press *Find a way*. In Alder Bay, school results reach bus service in three hops.

## What's proved, and what's only tested

The proofs start from a table's cells and the hops that you've asked for, and stop before anything is drawn. So it's only tested that pasted text is split into the right cells, that each control does what it says, and that the page shows each answer in the right place. Searching, sorting, the plot, the drawings and saving are only tested too. The proofs rely on the claims of Stet's own libraries, and don't rule out a freeze or a crash.

| Rule | Proved, for any tables | Only tested |
|-|-|-|
| Blanks and missing codes never match. | Whatever its settings, no hop matches a cell that's empty, that has only spaces and invisible characters, or that's a missing code. | Such cells make no link. |
| Leading zeros are kept unless you choose otherwise. | With nothing ignored, a hop only matches cells that are written alike, apart from spaces around them. Ignoring zeros, capitals or punctuation lets no other difference through.\* Cards and routes propose to ignore nothing. A column is never taken for numbers if it has a cell such as 007, or one that's just 16 or more digits. | The spreadsheet download protects the zeros. |
| Ignoring punctuation never parts two rows. | Rows that a hop matches still match with the box ticked, whatever its other settings and pairs.\* The box leaves out just the punctuation that's described under *Matching*, before any zeros, and with it off, no mark is left out. | The box is off if a saved trail doesn't mention it. |
| Two rows are joined just when every pair of columns matches. | That holds of every hop. Adding a pair never gives it more rows, and the order of the pairs changes neither which rows match nor any count. Cards and routes propose one pair. | The order of the pairs doesn't change the order of the rows. |
| Reported row counts equal those of the combined table. | A hop makes exactly as many rows as it forecast. None is made twice, and no match is missed. Its counts of lost, repeated, extra and unused rows are what you'd find by counting just after that hop. The count of rows that reach the end is right too, and so are those of a hop that's too large to take. | The examples of failed and repeated codes are right, with their reasons and counts. |
| Any hop that repeats rows warns of double counting. | A hop is marked as repeating rows just when it uses a row of either side more than once. If no hop is marked, no row of any table is in the combined table twice, and no total is said to double count. | Each marked hop shows its warning, on its card and on a route too, with the right sums as examples. |
| *Match them* does what it says. | The settings that it offers match exactly as many more rows as it says, and at least one. | It offers the right settings at the right time, and names them. |
| The pair that's offered does what it says. | Its counts are those that you get by accepting it. It's a likely link, cuts the extra copies and leaves a row matched. If any of the first 20 likely pairs would do that, there's an offer, and none of those leaves more rows matched, or as many with fewer extra copies. | No later pair is tried, and a tie goes to the first listed. |
| Your trail is the one that you asked for. | It takes your hops in order, each with your settings and from the rows that the one before it made. No table is on it twice. It only stops short at a hop that's too large, that needs a table or column that isn't there, that has over four pairs or a column in two of them, or whose table is already on it. | Hopping, changing or removing a hop, Undo and a reload leave the right list of hops, which outlasts a table being away. |
| Any two columns that share a code can be chosen for a hop. | If a hop could match two columns' cells under any settings,\* that pair is listed from both tables, likely or not. *Add a pair* lists every such pair from any table on the trail, likely ones first, but never a fifth pair or one that uses a column twice. | No pair is listed that shares no code. |
| Small numbers make no likely link unless the columns' names agree. | If two columns' names don't agree, and every match between them has a number under 1,000 on one side at least, their link isn't marked likely. Cards and routes only use likely links, and every table with a likely link gets a card. | Numbers and names are read rightly, real links are marked likely, and a card or a route uses the best of several. |
| "Yes" means that a row gets through, unless the route is too large to finish. | For two different tables, the answer begins with Yes just when a listed route keeps a row with exact matching, or reaches a hop that's too large. Such a route is listed first, and every route that was found is listed. | The shortest route is found, and the order of the rest and the answer's other words follow the rules below. |
| A total says whether it can be trusted. | It's marked "double counts" just when a row with a number is there more than once, and "misses rows" just when such a row isn't there. *Plain sum* counts every copy of a row, *Each row once* counts one, and *Original table* also counts the rows that were lost. Nothing is proved about rounding. | The right columns get a total, and their cells are read as numbers by the rules below. |
| A download is the combined table. | After its titles, each download has just the combined table's rows, cell for cell. The one for a spreadsheet differs only by its apostrophes, and has no cell that starts a formula. | The titles are right, and so are the other cells that get an apostrophe. |
| A column is shown under the name that you gave it. | A column keeps its name, unless that's empty or an earlier column already has it. | Such a column gets a made-up name. A pasted name loses the spaces around it, and is empty if it looks blank. |

\* Where capitals are ignored, these proofs assume that changing case never alters a digit, and never turns a character into or out of a digit, punctuation or an invisible character. A test checks that for every character.

The tests paste generated tables and read them back from both downloads, and compare generated trails, totals, links and routes with plain nested loops. Eight random walks compare the page itself with such loops, and four more have two tabs add and remove tables in storage that's nearly full.

## The other rules

### Pasting

- You can paste cells from a spreadsheet, or paste, open or drop CSV. The first line names the columns. Lines with nothing in them are dropped, short rows are filled with blanks, and a row with extra cells is refused.
- Tabs between the names mean that the text came from a spreadsheet, so its commas split nothing. Otherwise it's split at the commas, semicolons or bars between the names. If there's more than one kind, the page guesses, and goes against any that always has a space after it.
- If every tab comes right after a comma, the text is CSV. Its tabs are dropped when the page would otherwise have guessed that they were the separator. But padded CSV can keep its tabs, as `id,n / A,⇥2` does, and that turns its amounts into text in the spreadsheet download. (Here ⇥ is a tab, and a slash starts a new line.)
- Other padding can be taken for the separator. CSV whose lines begin with a tab is split at its tabs, and so is `id;⇥n / 007;⇥2`.
- Put quotation marks around a cell that holds a separator, even in a lone column. There "Smith, J" and "1,200" are refused as having an extra cell, and "Oak," is read as "Oak". A lone column that's named "Cost, net" is split in two, with no warning.
- In text that's split at tabs, a cell that's just `"` is a ditto mark, unless it opens a quoted cell that's closed and has no tab in it. Other bare quotation marks stay too, if every line has as many cells and no two could be the quotes around one cell.
- Ditto marks in CSV or in a lone column can be taken for quotes, and swallow a row with no warning. So can a mark with a space beside it, and one that ends a line when the next starts with another, though that paste is usually refused.

### Matching

- Spaces around a code are always ignored, and otherwise every hop starts out exact. You can have it match by other columns, keep its unmatched rows, or ignore leading zeros, capitals or punctuation, and the later hops follow.
- A *missing code* is a cell that's written as just `N/A`, `#N/A`, `NULL` or `-`, in any capitals. It counts as a blank in matching, in links, among the failed codes and in the guess at what a column holds, and is ordinary text everywhere else. `NA`, `None` and `0` are codes, even where they mean "unknown", and `NULL` never matches, even as a surname.
- With zeros ignored, `000` is `0`, and `A007` stays as it is.
- *Punctuation* is any whitespace and these eight marks, wherever they stand: `.` `,` `-` `_` `/` `'` `’` `#`. It's left out before zeros are, so with both ignored, `00-12` is `12`. Numbers aren't special, so `1.5` and `-15` both match `15`. `N.A.` then matches `NA`, but `N/A` is still missing.
- A code keeps its punctuation if nothing else of it can be seen. So `--` matches `--`, and never `...` or a blank.
- Every other character counts, other dashes too. So codes that look identical can fail to match with no hint, as when one has a zero-width space, or has its accent as a separate character.
- A lookup counts as repeating rows. If three neighborhoods share a ward, the number of rows doesn't change, but the ward's budget is there three times.

### Several pairs of columns

- *Add a pair* matches by more columns at once, such as school and year. Each pair is matched by itself, with the hop's settings, and can take its column from any earlier table on the trail. The choices are listed likely ones first, then by how many codes they share, and then in the trail's order.
- No column can be in two pairs, so a choice of first pair that needs a further pair's column is grayed out.
- A hop that makes extra copies of the trail's rows offers a further pair, if it has room, as the table above describes. That's never added until you accept it, and the hop may still be too large with it.

### Failed codes

- A failed code is blamed on the first of these that would match it: zeros, capitals, punctuation, or zeros and capitals together. One that needs punctuation and another box "may be a spelling".
- *Match them* offers the first of these that would match more rows: zeros, capitals, the two together, or punctuation.
- A code of several parts is shown whole, as in `S2 · 2024`, and counts as a blank if any part does. It's a near miss only if one row on the other side is near it in every part. Failing that, its parts are "there but never together" if each is in its column on the other side, with the hop's settings. On the trail's side, only rows that reached the hop count.

### Links and routes

- A *link* is two columns that share a code, with zeros, capitals and punctuation ignored. Only *likely* links get cards and routes, and the others can be tried from under the map.
- A likely link shares at least a third of the codes of the column with fewer. Unless the names agree, it also takes at least two shared codes, of which more than half aren't small numbers, stock answers such as "yes", or decimals such as 4001.01.
- A *small number* is under 1,000. It may have signs or a decimal comma, as in "+1", "81 %" and "1,5", but "5 km" is text. Codes are judged with their punctuation in, and in both columns, so 12.50 is small even beside 1250.
- Two names *agree* if they share a word and, leaving aside *id*, *code*, *key*, *ref*, *no* and *number*, every word of one is also in the other. Capitals don't matter. So stop_id agrees with nearest_stop and with id, but not with school_id. A made-up name, such as *column 1*, agrees with nothing.
- Check the columns that a card names, since a likely link can be a coincidence, and can come ahead of the real one. That happens with two columns called Total, or with the age band `10-14` and the code 1014. Any link that needs punctuation ignored, such as dates written in two ways, can push aside an exact one.
- *Find a way* lists the shortest chain and up to two others, in three groups, each with the shortest first. The first route decides the headline. *Yes* routes keep a row with exact matching, *Only if* routes would if every hop ignored something, and the rest are *Not by these routes*. *Only if* names the fewest things to ignore, and among equally few it prefers zeros, and then capitals. A route's counts are always those of exact matching.
- The headline can mislead. A route that's too large to finish counts as keeping a row, even if none would reach the end. Only the listed routes are judged, so other columns may still get a row through. And "They share no code" is also said of tables that share too few for a likely link.
- The search for a table ignores a code's leading zeros and capitals, but not its punctuation.

### Totals, the plot and downloads

- Whether a column holds amounts, rates or codes is a guess from its name and cells, which you can't overrule. It affects totals, sorting, the plot and the spreadsheet download, but never matching. "Pupils this year" is taken for codes, so it gets no total, sorts 1,200 before 950, and is downloaded as `'1,200`, which a spreadsheet's SUM leaves out. A column of 12-digit barcodes that no hop uses is taken for amounts, so a spreadsheet may round them, and will read a 1E5 among amounts as 100,000.
- "Is right" speaks of a total's rows, and doesn't vouch for how its cells were read. Numbers need a decimal point, so 1,250 is always over a thousand, and 1.250 is always one and a quarter. Currencies aren't told apart, so `$10`, `£20` and `€30` add up to 60.
- Sums are shown to at most four decimal places, and rounding can build up in a long one. 10,000 rows of 5000000.10 come a cent short.
- The left and right arrow keys move between the plot's dots.
- The spreadsheet download puts an apostrophe before cells such as 007 and =A1, and before the long codes that a hop matched by. It doesn't protect a code that looks like a date, such as MAR12. The other download is exact.

### Saving

- Every tab has your tables, and each keeps its own trail. A reload loses text that's pasted but not added, and the steps of Undo. A removed table can only be put back while its notice shows.
- If you remove a table or hide the portal, the trail is cut short until it's back. If you change the trail meanwhile, Undo has the whole of it.
- A table that the browser has no room for is marked "Not saved", and is listed last. It works in its own tab until that's reloaded or closed, and doesn't stop a smaller one from being saved. If the browser refuses even a removal or the portal's switch, a notice says so.
- What wasn't saved is tried again whenever you add or remove a table, switch the portal or come back to the tab. So it may take the room of a table that you then put back.
- A saved table that can no longer be read is named in the catalog, where you can download its text or remove it.

### Limits

- A table may have 1 MB, 10,000 rows and 60 columns, which is checked each time that it's read. A file has to be UTF-8.
- A table can be on a trail once, and a hop can match by up to four pairs of columns.
- A hop that would make over 50,000 rows is *too large*. It's counted and explained, but can't be taken.
- A download may have 200 MB of cells.

### Known faults

- Opening dozens of files at once can take minutes, and each table that you add afterward takes seconds.
- If two tabs save at the very same moment, one's change may be undone in both, since a browser has no lock on this storage.
- Names and codes that run right to left, as in Hebrew, can turn a hop's arrow around and jumble the counts beside them.
- With the portal hidden, a new tab says that your trail was cut short, though you've taken no hop.

## Finding your way in the code

The code is in site/src. The folder rules/ has the logic and its claims, with no state or views. library.stet, saving.stet and journey.stet have the state, views/ draws it, and portal/ has the made-up data. Tests are beside the file that they test, or in a file that's named for their subject.

The page uses Stet's starter look, data_table, dialog, tabs, menus, toasts, tooltips, uploads, icons and undo. It leaves these parts:

- zoomable, since the map grows to fit its cards, and becomes a list on a phone.
- panes, since the page scrolls as one document.
- combobox, since the lists are short enough for a plain select. Its MultiSelect could hold a hop's further pairs, but those are chosen as its first pair is.
- sortable, since a hop depends on those before it, so they can't be put in another order.
