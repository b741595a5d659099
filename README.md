# Can These Datasets Join?

An open data browser that hops between tables through the codes they share, and shows how many rows each hop would lose or multiply. It runs in the browser with no server. It's written in Stet, whose pages are experimental, and has only been tried in Chromium.

## Using it

- **Ask.** Choose two tables at the top, and press *Find a way* for the shortest chain between them and up to two others, with those that keep a row first. In the made-up town of Alder Bay, school results reach bus service in three hops, and one of those has lost its zeros.
- **Browse.** Pick a table to center it among those that it matches. Each card forecasts a hop. *Preview* shows the codes to blame, and *Hop* adds it to your trail.
- **Mend.** Each hop can match by other columns, ignore leading zeros, capitals or punctuation, or keep its unmatched rows. *Add a pair* matches by several columns at once, such as school and year, and a hop that makes extra copies offers a pair that would cut them. The later hops follow.
- **Use the result.** Search the combined table, see which of its totals can be trusted, plot one column against another (the arrow keys move between its dots), or download it as CSV.
- **Bring your own.** Paste cells from a spreadsheet, or paste, open or drop CSV. Your tables stay in this browser, and each tab keeps its own trail.

To run it you need Stet and Node 22.15 or later.

    stet run --watch    # serves it, and shows each change
    stet prove          # proves the claims
    stet test           # runs the tests, a few of them in Chromium
    stet release        # writes the site to site/dist

In site/src, rules/ has the logic and its claims, with no state or views. library.stet and journey.stet have the state, views/ draws it, and portal/ has the made-up data.

## The rules that it keeps

The proofs start from a table's cells and the hops that you've asked for, and stop before anything is drawn. So for every rule, it's only tested that pasted text is split into the right cells, that each control does what it says, and that the page shows the answer in the right place. Some pastes can be split wrongly, as the next section says.

| Rule | Proved, for any tables | Only tested |
|-|-|-|
| "Yes" means that a row gets through, unless the route is too large to finish. | For two different tables, the answer begins with Yes just when a listed route keeps a row with exact matching, or reaches a hop that would make over 50,000 rows. In that second case, it may be that no row would get to the end. Such a route is listed first, and every route that was found is listed. | Finding the routes, the order of the rest, and every other word of the answer. "Only if" and "Not" speak of the routes that were found, so the tables may still join exactly by other columns. |
| Blanks and missing codes never match. | Whatever its settings, no hop matches a cell that's empty, that has only spaces and invisible characters, or that's a missing code such as `N/A`. | That such cells make no link. |
| Leading zeros are kept unless you choose otherwise. | With nothing ignored, a hop only matches cells that are written alike, apart from spaces around them. Ignoring zeros, capitals or punctuation lets no other difference through.\* Cards and routes propose to ignore nothing. A column is never taken for numbers if it has a cell such as 007, or one that's just 16 or more digits. | That the spreadsheet download protects the zeros. |
| Ignoring punctuation never parts two rows. | Two rows that a hop matches still match with the box ticked, whatever its other settings and however many pairs it has.\* The box leaves out just spaces and the eight marks that are listed below, unless nothing visible would be left, and it does so before any zeros are dropped. With it off, no mark is left out. | That it's off in a trail that was saved earlier. |
| *Match them* does what it says. | The settings that it offers match exactly as many more rows as it says, and at least one. | Which settings it offers and when, and the reason that's given for each failed code. |
| Two rows are joined just when every pair of columns matches. | A hop joins two rows if all of its pairs match, and only then. Adding a pair never gives it more rows. The order of the pairs changes neither which rows match nor any count. Cards and routes propose one pair. | That the order of the pairs doesn't change the order of the rows. |
| The pair that's offered does what it says. | Its counts are those that you get by accepting it. It's a likely link, cuts the extra copies and leaves a row matched. If any of the first 20 likely pairs would do that, there's an offer, and none of those leaves more rows matched, or as many with fewer extra copies. | That no later pair is tried, and that a tie goes to the first listed. |
| Reported row counts equal those of the combined table. | A hop makes exactly as many rows as it forecast. None is made twice, and no match is missed. Its counts of lost, repeated, extra and unused rows are what you'd find by counting the rows just after that hop. The count of the first table's rows that reach the end is right too, and so are the counts of a hop that's too large to take. | The examples of codes that failed to match or that repeat rows, and the counts beside them. |
| Your trail is the one that you asked for. | It takes your hops in order, each with your settings and from the rows that the one before it made. No table is on it twice. It only stops short at a hop that's too large, that needs a table or column that isn't there, that has over four pairs or a column in two of them, or whose table is already on it. | That hopping, changing or removing a hop, Undo and a reload leave the right list of hops, and that the list outlasts a table being away. |
| Any hop that repeats rows warns of double counting. | A hop is marked as repeating rows just when it uses a row of either side more than once. If no hop is marked, no row of any table is in the combined table twice, and no total is said to double count. | That each marked hop shows its warning, on its card and on a route too, and which sums it gives as examples. |
| A total says whether it can be trusted. | It's marked "double counts" just when a row with a number is there more than once, and "misses rows" just when such a row isn't there. *Plain sum* counts every copy of a row, *Each row once* counts one, and *Original table* also counts the rows that were lost. | Which columns get a total, and reading cells as numbers. So "is right" doesn't vouch for that reading: 1.250 is always one and a quarter. Nothing is proved about rounding. |
| A download is the combined table. | After its line of titles, each download has just the combined table's rows, cell for cell. The one for a spreadsheet differs only by its apostrophes, and has no cell that starts a formula. | The titles, and which other cells get an apostrophe. |
| Columns that share only small numbers are never a likely link unless their names agree. | If two columns' names don't agree, and every match between them has a number under 1,000 on one side at least, their link isn't marked likely. A number is read with its punctuation, so 12.50 is small. Cards and routes only use likely links, and every table with a likely link gets a card. | Reading codes as numbers, splitting names into words, that real links are marked likely, which of several likely links a card or a route uses, and that the shortest route is found. |
| A column is shown under the name that you gave it. | A column keeps its name, unless that's empty or an earlier column already has it. | The names that are made up, and tidying a pasted name, which drops the spaces around it and empties one that looks blank. |
| Any two columns that share a code can be chosen for a hop. | If a hop could match a cell of one column with a cell of another, under any settings,\* that pair is listed from both tables, likely or not. *Add a pair* lists every such pair from any table on the trail, with the likely ones first, except that it never lists a fifth pair or one that uses a column twice. | That no pair is listed that shares no code. |

\* Where capitals are ignored, these proofs rest on one fact about Unicode: changing case never alters a digit, and never turns a character into or out of a digit, a space, one of the eight marks or an invisible character. A test checks that for every character.

The proofs don't rule out a freeze or a crash, and opening dozens of files at once can take minutes. They rely on the claims of Stet's own libraries, such as csv and unicode. Searching and sorting, the plot, the drawings and saving are only tested. The limits on a pasted table's size are checked each time that it's read.

Tests on generated inputs cover much of what the proofs leave out. Generated tables are pasted as spreadsheet cells and as CSV, and have to come back the same from both downloads. Generated trails, totals, links and routes are compared with plain nested loops. And the page itself is compared with such loops, on eight random walks that hop, change and remove hops, add and remove pairs, undo and reload. On four more, two tabs add and remove tables in storage that's nearly full, and after each step a reload has to find every table that isn't marked "Not saved".

## What it decides where the brief is silent

- **A lookup counts as repeating rows.** If three neighborhoods share a ward, the number of rows doesn't change, but the ward's budget is there three times. So that hop warns too.
- **A table can be on a trail once.**
- **A hop matches by up to four pairs of columns,** and two rows match only if every pair does, each by itself and with the hop's settings. Cards and routes propose one pair. A further pair takes its column from any table that's on the trail before the hop. Those are listed with the likely ones first, then by how many codes they share, and then in the trail's order. No column can be in two pairs, so a choice of first pair that needs a further pair's column is grayed out until that pair is removed.
- **A code of several parts** is shown whole, as in `S2 · 2024`, and one with a blank or missing part is counted with the blanks. It's a near miss only if one row on the other side is near it in every part. Failing that, its parts are "there, but never together" if each is in its column on the other side, with the hop's settings. On the trail's side, only rows that reached the hop count.
- **A further pair is offered** when a hop makes extra copies of the trail's rows and has room for one. The first 20 likely pairs are tried, with the hop's settings. Of those that cut the extra copies and leave a row matched, the offer is the one that leaves the most rows matched, then the fewest extra copies, then the first listed. It's never added until you accept it, and a hop may still be too large with it.
- **A missing code** is a cell that's just `N/A`, `#N/A`, `NULL` or `-`, in any capitals and with any spaces around it. In matching, in finding links and in the guess at what a column holds, it's treated as a blank is, and among the codes that failed to match it's counted with the blanks. It's read, shown, searched, totalled and downloaded as any other text is. That's the whole list, and no list suits every table: `NA`, `None` and `0` are codes, even where they mean "unknown", and `NULL` never matches, even where it's a surname.
- **Spaces around a code are always ignored.** With zeros ignored, "000" is "0", and "A007" stays as it is.
- **Punctuation** is spaces and these eight marks, wherever they stand: `.` `,` `-` `_` `/` `'` `’` `#`. A space is any whitespace, such as a tab or a no-break space. Every other character counts, other dashes too. The marks are left out before any leading zeros are, so with both ignored, `00-12` is `12`. Numbers get no special treatment: with punctuation ignored, `1.5` and `-15` both match `15`.
- **A code that's nothing but punctuation keeps it,** and so does one that has only invisible characters besides. So `--` still matches `--`, and never `...` or a blank. Whether a code is missing goes by the cell as it's written, so `N/A` never matches `NA`, though `N.A.` can.
- **A failed code is blamed on one more box if one would do:** zeros, or else capitals, or else punctuation. Failing that, it's blamed on zeros and capitals together, and one that needs punctuation and another box "may be a spelling". *Match them* offers the first of these that would match more rows: zeros, capitals, the two together, punctuation.
- **Links are found with zeros, capitals and punctuation ignored,** so that a damaged code is still noticed, but every hop starts out exact. A link is *likely* if a third of the codes of the column with fewer are shared, and either the columns' names agree or the codes aren't small numbers or stock answers such as "yes". A small number may have signs or a decimal comma, as in "+1", "81 %" and "1,5", but one with letters, such as "5 km", counts as text. That's judged with the punctuation in, and a shared code has to pass in both columns, so 12.50 is still a small number, even beside 1250. Other overlaps can be tried from under the map, but aren't used for routes.
- **"Find a way" lists its routes in three groups,** each with the shortest first, and the first route decides the headline. *Yes* is for those that keep a row with exact matching. *Only if* is for those that would if every hop ignored some of leading zeros, capitals and punctuation. Each names the fewest that would do, and among equally few it prefers zeros, and then capitals. *Not by these routes* is for the rest. A route that grows too large to finish counts as keeping a row. Its counts are always those of exact matching, and following it starts every hop exact. Only the listed routes are judged, so another chain, or other columns, may still get a row through.
- **The search for a table** ignores a code's leading zeros and capitals, but not its punctuation.
- **Two names agree** if they share a word and, leaving aside *id*, *code*, *key*, *ref*, *no* and *number*, every word of one is also in the other. Either may be the one, and capitals don't matter. So stop_id agrees with nearest_stop and with id, but not with school_id. A name that the page made up, such as *column 1*, agrees with nothing.
- **Unrelated columns whose names agree can be a likely link,** such as two called Total or id, and can come ahead of the real one. No rule can always tell a link from a coincidence, so check the columns that a card names.
- **A link that needs punctuation ignored can be a coincidence,** as between the age band `10-14` and the code 1014, and can come ahead of an exact one.
- **Whether a column holds amounts, rates or codes is a guess** from its name and cells. It affects totals, sorting, the plot and the spreadsheet download, but never matching, and you can't overrule it. "Pupils this year" is taken for codes and gets no total. Amounts in a column that's taken for codes may be downloaded as text, such as `'1,200`, which a spreadsheet's SUM leaves out. A column of 12-digit barcodes that no hop uses is taken for amounts, so a spreadsheet may round it, and will read a 1E5 among amounts as 100,000.
- **Numbers need a decimal point** and not a decimal comma, so 1,250 is always over a thousand. Sums are exact to about 15 digits, and are shown to at most four decimal places.
- **Pasted text** has its column names in the first line. Tabs between those names mean that it came from a spreadsheet, so its commas split nothing. Otherwise it's split at the commas, semicolons or bars that are between the names, and if there's more than one kind, that's a guess, which goes against any that always has a space after it. Lines with nothing in them are dropped, short rows are filled with blanks, and a row with extra cells is refused.
- **If every tab in the text comes right after a comma, it's CSV.** Where it would otherwise have been split at those tabs, they're dropped as padding. But CSV whose lines begin with a tab is split there.
- **Ditto marks stay in their cells.** In text that's split at tabs, a cell that's just `"` never opens a quoted cell that would have a tab in it, or one that isn't closed. A spreadsheet's other bare quotation marks stay too, if every line has as many cells and no pair could be the quotes around one cell. Ditto marks in CSV or in a lone column can still be taken for quotes, with no warning. So can a mark with a space beside it, and one that ends a line when the next line starts with another, though that usually gives a row with extra cells, which is refused.
- **One pasted column can't hold bare commas,** since it has nothing to tell it from CSV, and accepting them would turn a file with a title line into a table of one column. "Smith, J" and "1,200" are refused as having an extra cell, and "Oak," is read as "Oak". Put quotation marks around a cell that holds a separator.
- **Limits.** A table may have 1 MB, 10,000 rows and 60 columns. A hop that would make over 50,000 rows is counted and explained, but can't be taken. A download may have 200 MB of cells.
- **A table that the browser has no room for** is marked "Not saved", and is listed after the rest. It works in its own tab until that's reloaded or closed, and doesn't stop a smaller one from being saved. The page tries it again whenever you add or remove a table, switch the portal or come back to the tab, so it may take the room of a table that you then put back. If the browser refuses even to save a removal or the portal's switch, a notice says so, and that's tried again too. A browser has no lock on this storage, so if two tabs save at the very same moment, one's change may be undone in both.
- **Drafts and Undo's steps aren't saved.** A reload loses text that's pasted but not added, and the steps of Undo. A removed table can only be put back while its notice shows.
- **A trail waits for a table that's away.** If you remove one, or hide the portal, the trail is cut short until it's back. If you change the trail meanwhile, Undo has the whole of it.
- **A saved table that can no longer be read** is named in the catalog, where you can download its text or remove it.
- **The spreadsheet download** puts an apostrophe before cells such as 007 and =A1, which a spreadsheet would otherwise change or run, and before the long codes that a hop matched by. It doesn't protect a code that looks like a date in words, such as MAR12. The other download is exact.

## Stet's parts

It uses the starter's look, data_table, dialog, tabs, menus, toasts, tooltips, uploads, icons and undo. It leaves these:

- zoomable, since the map grows to fit its cards, and becomes a list on a phone.
- panes, since the page scrolls as one document.
- combobox, since the lists to choose from are short enough for a plain select. Its MultiSelect could hold a hop's further pairs, but those are chosen as its first pair is.
- sortable, since a hop depends on those before it, so they can't be put in another order.
