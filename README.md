# Can These Datasets Join?

An open data browser that hops between tables through the codes they share, and shows how many rows each hop would lose or multiply. It runs in the browser with no server. It's written in Stet, whose pages are experimental, and has only been tried in Chromium.

## Using it

- **Ask.** Choose two tables at the top, and press *Find a way* for the shortest chain between them and up to two others, with those that keep a row first. In the made-up town of Alder Bay, school results reach bus service in three hops, and one of those has lost its zeros.
- **Browse.** Pick a table to center it among those that it matches. Each card forecasts a hop. *Preview* shows the codes to blame, and *Hop* adds it to your trail.
- **Mend.** Each hop can match by other columns, ignore leading zeros, capitals or punctuation, or keep its unmatched rows. *Add a pair* matches by several columns at once, such as school and year, and a hop that makes extra copies offers a pair that would cut them. The later hops follow.
- **Use the result.** Search the combined table, see which of its totals can be trusted, plot one column against another (the arrow keys move between its dots), or download it as CSV.
- **Bring your own.** Paste cells from a spreadsheet, or paste, open or drop CSV. Your tables stay in this browser, and each tab keeps its own trail.

To run it you need Stet and Node 22.15 or later.

    stet run --watch    # serves it, and shows each change
    stet prove          # proves the claims
    stet test           # runs the tests, a few of them in Chromium
    stet release        # writes the site to site/dist

In site/src, rules/ has the logic and its claims, with no state or views. library.stet and journey.stet have the state, views/ draws it, and portal/ has the made-up data.

## The rules that it keeps

| Rule | Proved, for any tables | Only tested |
|-|-|-|
| "Yes" means that a row gets through. | The headline only begins with Yes if the first route listed keeps a row with exact matching, or stops at a hop that would make over 50,000. For two different tables, it does so whenever any listed route is like that. The routes listed are just those that were found. | Finding the routes, the order of the rest, what they'd need to ignore, the headline's other words, and that the page draws it. |
| Blanks and missing codes never match. | In no row of a combined table did any hop, in any of its pairs, match a cell that's empty, or all whitespace and invisible characters, or a missing code, whatever its settings. | That pasted text is split into the right cells, and that such cells make no link. |
| Leading zeros are kept unless you choose otherwise. | With nothing ignored, each of a hop's pairs only matches cells that are written alike, apart from spaces around them. Ignoring zeros lets no other difference through, and nor does ignoring capitals or punctuation.\* A card or a route proposes to ignore nothing, and each hop is taken with the settings in your plan. A column that has a cell such as 007, or one of 16 digits or more, is never classed as numbers. | That the checkboxes set those settings, that zeros survive pasting and are drawn, and that the spreadsheet download protects them. |
| Ignoring punctuation never parts two rows. | Two rows that a hop matches still match with the box ticked, whatever its other settings and however many pairs it has.\* The box leaves out just spaces and the eight marks, before any zeros, unless nothing visible would be left. With it off, no mark is left out. | That the checkbox sets it, and that it's off in a trail that was saved earlier. |
| *Match them* does what it says. | The settings that it offers match exactly as many more rows as it counts, and at least one. | Which settings it offers and when, the reason that's given for each failed code, and that the page draws the offer and ticks those boxes. |
| Two rows are joined just when every pair matches. | A hop joins two rows if all of its pairs match, and only then. Adding a pair never gives it more rows. The order of the pairs changes neither which rows match nor any count. Cards and routes propose one pair. | That the order of the pairs doesn't change the order of the rows, and that the controls add and remove the right pair. |
| The pair that's offered does what it says. | Its counts are the forecast of the hop with that pair. It's listed as likely, cuts the extra copies and leaves a row matched. If any of the first 20 likely pairs would do that, there's an offer, and none of those leaves more rows matched, or as many with fewer extra copies. | That no later pair is tried, that a tie goes to the first listed, and that the page draws the offer and adds that pair. |
| Reported row counts equal those of the combined table. | A hop makes exactly as many rows as its forecast. Each is an earlier row with one more table, none is made twice, and no match is missed. Its counts of lost, repeated, extra and unused rows are what you'd find by counting the combined table, and so is the number that reach the end. A hop that's too large is still counted correctly. | That the page draws those counts, each in its own place. |
| Your trail is the one that you asked for. | Each stage of a plan is one hop on from the last, and agrees with the whole trail. No table is on it twice. It only stops short at a hop that's too large, that names a stop, table or column that isn't there, that has over four pairs or a column in two of them, or whose table is already on it. | That hopping, changing a hop, removing one, Undo and a reload leave the right plan, and that it outlasts a table being away. |
| Any hop that repeats rows warns of double counting. | A hop is marked as repeating rows just when it puts a row of either side in the combined table twice. If none is marked, no row of any table is there twice, and no total is said to double count. | That the warning shows for each marked hop, on its card and on a route, and which sums it gives as examples. |
| A total says whether it can be trusted. | It's marked as double counting just when a row with a number is there twice, and as missing rows just when one isn't there. Its three sums count each number for every copy, once if it's there, and once in any case. | Which columns get a total, reading cells as numbers, and how the totals are drawn. Nothing is proved about rounding. |
| A download is the combined table. | After its line of titles, each download has just the combined table's rows, cell for cell. The one for a spreadsheet differs only by its apostrophes, and has no cell that starts a formula. | The titles, which cells get an apostrophe, and that each menu item gives its own download. |
| Columns that share only small numbers are never a likely link unless their names agree. | No link is marked likely, from either table, if the names that you gave don't agree and, wherever two of its cells could match, at least one is a number under 1,000 when read with its punctuation. The links that are chosen for cards and routes are all likely ones, and any table with a likely link is chosen for a card. | Reading codes as numbers, splitting names into words, that real links are marked likely, that the shortest route is found, and that the page draws the chosen links. |
| A column is shown under the name that you gave it. | A table's column has the name that it was given, unless that's empty or an earlier column already has it. | Reading the names from pasted text, which drops the spaces around them and empties one that looks blank, the names that are made up, and that the page draws them. |
| Any two columns that share a code can be chosen for a hop. | If a hop could match a cell of one column with a cell of another, under any settings,\* that pair is listed from both tables, likely or not. So is each such further pair, from any table on the trail and with the likely ones first, unless it would be a fifth or use a column twice, and then it never is. | That the page offers each listed pair, and none that shares no code. |

\* Where capitals are ignored, these proofs rest on one fact about Unicode: changing case never alters a digit, and never turns a character into or out of a digit, a space, one of the eight marks or an invisible character. A test checks that for every character.

The proofs are about calls that finish, so they don't rule out a panic or running out of memory. They rely on the claims of Stet's own libraries, such as csv and unicode. They start from a table's cells and a plan of hops, and stop before anything is drawn. Everything else is only tested: the order of links after the likely ones, the examples of failed codes, searching and sorting, the plot, the drawings and saving. The limits on a pasted table's size are checked each time that it's read.

Tests on generated inputs reach past both ends of the proofs. Generated tables are pasted as spreadsheet cells and as CSV, and have to come back the same from both downloads. Generated trails, totals, links and routes are compared with plain nested loops. And the page itself is compared with such loops, on eight random walks that hop, change and remove hops, add and remove pairs, undo and reload.

## What it decides where the brief is silent

- **A lookup counts as repeating rows.** If three neighborhoods share a ward, the number of rows doesn't change, but the ward's budget is there three times. So that hop warns too.
- **A table can be on a trail once.**
- **A hop matches by up to four pairs of columns,** and two rows match only if every pair does, each by itself and with the hop's settings. Cards and routes propose one pair. A further pair takes its column from any table that's on the trail before the hop. Those are listed with the likely ones first, then by how many codes they share, and then in the trail's order. No column can be in two pairs, so a choice of first pair that needs a further pair's column is grayed out until that pair is removed.
- **A code of several parts** is shown whole, as in `S2 · 2024`, and one with a blank or missing part is counted with the blanks. It's a near miss only if one row on the other side is near it in every part. Failing that, its parts are "there, but never together" if each is in its column on the other side, with the hop's settings. On the trail's side, only rows that reached the hop count.
- **A further pair is offered** when a hop makes extra copies of the trail's rows and has room for one. The first 20 likely pairs are tried, with the hop's settings. Of those that cut the extra copies and leave a row matched, the offer is the one that leaves the most rows matched, then the fewest extra copies, then the first listed. It's never added until you accept it, and a hop may still be too large with it.
- **A missing code** is a cell that's just `N/A`, `#N/A`, `NULL` or `-`, in any capitals and with any spaces around it. In matching and in finding links it's treated as a blank is, and among the codes that failed to match it's counted with the blanks. It's read, shown, searched, totalled and downloaded as any other text is. That's the whole list, and no list suits every table: `NA`, `None` and `0` are codes, even where they mean "unknown", and `NULL` never matches, even where it's a surname.
- **Spaces around a code are always ignored.** With zeros ignored, "000" is "0", and "A007" stays as it is.
- **Punctuation** is spaces and these eight marks, wherever they stand: `.` `,` `-` `_` `/` `'` `’` `#`. A space is any whitespace, such as a tab or a no-break space. Every other character counts, other dashes too. The marks are left out before any leading zeros are, so with both ignored, `00-12` is `12`. Numbers get no special treatment: with punctuation ignored, `1.5` and `-15` both match `15`.
- **A code that's nothing but punctuation keeps it,** and so does one that has only invisible characters besides. So `--` still matches `--`, and never `...` or a blank. Whether a code is missing goes by the cell as it's written, so `N/A` never matches `NA`, though `N.A.` can.
- **A failed code is blamed on one more box if one would do:** zeros, or else capitals, or else punctuation. Failing that, it's blamed on zeros and capitals together, and one that needs punctuation and another box "may be a spelling". *Match them* offers the first of these that would match more rows: zeros, capitals, the two together, punctuation.
- **Links are found with zeros, capitals and punctuation ignored,** so that a damaged code is still noticed, but every hop starts out exact. A link is *likely* if a third of the codes of the column with fewer are shared, and either the columns' names agree or the codes aren't small numbers or stock answers such as "yes". A small number may have signs or a decimal comma, as in "+1", "81 %" and "1,5", but one with letters, such as "5 km", counts as text. That's judged with the punctuation in, and a shared code has to pass in both columns, so 12.50 is still a small number, even beside 1250. Other overlaps can be tried from under the map, but aren't used for routes.
- **"Find a way" lists its routes in three groups,** each with the shortest first, and the first route decides the headline. *Yes* is for those that keep a row with exact matching. *Only if* is for those that would if every hop ignored some of leading zeros, capitals and punctuation. Each names the fewest that would do, and among equally few it prefers zeros, and then capitals. *Not by these routes* is for the rest. A route that grows too large to finish counts as keeping a row. Its counts are always those of exact matching, and following it starts every hop exact. Only the listed routes are judged, so another chain, or other columns, may still get a row through.
- **The search for a table** ignores a code's leading zeros and capitals, but not its punctuation.
- **Two names agree** if they share a word and, leaving aside *id*, *code*, *key*, *ref*, *no* and *number*, every word of one is also in the other. Either may be the one, and capitals don't matter. So stop_id agrees with nearest_stop and with id, but not with school_id. A name that the page made up, such as *column 1*, agrees with nothing.
- **Unrelated columns whose names agree can be a likely link,** such as two called Total or id, and can come ahead of the real one. No rule can always tell a link from a coincidence, so check the columns that a card names.
- **Whether a column holds amounts, rates or codes is a guess** from its name and cells. It affects totals, sorting, the plot and the spreadsheet download, but never matching, and you can't overrule it. "Pupils this year" is taken for codes and gets no total. A column of 12-digit barcodes that no hop uses is taken for amounts, so a spreadsheet may round it, and will read a 1E5 among amounts as 100,000.
- **Numbers need a decimal point** and not a decimal comma, so 1,250 is always over a thousand. Sums are exact to about 15 digits, and are shown to at most four decimal places.
- **Pasted text** has its column names in the first line. Tabs between those names mean that it came from a spreadsheet, so its commas split nothing. Otherwise it's split at the commas, semicolons or bars that are between the names, and if there's more than one kind, that's a guess, which goes against any that always has a space after it. A spreadsheet's bare quotation marks, such as ditto marks, stay in their cells, unless a pair could be the quotes around one cell. Lines with nothing in them are dropped, short rows are filled with blanks, and a row with extra cells is refused.
- **One pasted column can't hold bare commas,** since it has nothing to tell it from CSV, and accepting them would turn a file with a title line into a table of one column. "Smith, J" and "1,200" are refused as having an extra cell, and "Oak," is read as "Oak". Put quotation marks around a cell that holds a separator.
- **Limits.** A table may have 1 MB, 10,000 rows and 60 columns. A hop that would make over 50,000 rows is counted and explained, but can't be taken. A download may have 200 MB of cells. Matching thousands of rows by a very long cell, such as a ward's outline, is slow.
- **Drafts and Undo's steps aren't saved.** A reload loses text that's pasted but not added, and the steps of Undo. A removed table can only be put back while its notice shows.
- **A trail waits for a table that's away.** If you remove one, or hide the portal, the trail is cut short until it's back. If you change the trail meanwhile, Undo has the whole of it.
- **A saved table that can no longer be read** is named in the catalog, where you can download its text or remove it.
- **The spreadsheet download** puts an apostrophe before cells such as 007 and =A1, which a spreadsheet would otherwise change or run, and before the long codes that a hop matched by. It doesn't protect a code that looks like a date in words, such as MAR12. The other download is exact.

## Stet's parts

It uses the starter's look, data_table, dialog, tabs, menus, toasts, tooltips, uploads, icons and undo. It leaves these:

- zoomable, since the map grows to fit its cards, and becomes a list on a phone.
- panes, since the page scrolls as one document.
- combobox, since the lists to choose from are short enough for a plain select. Its MultiSelect could hold a hop's further pairs, but those are chosen as its first pair is.
- sortable, since a hop depends on those before it, so they can't be put in another order.
