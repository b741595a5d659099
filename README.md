# Can These Datasets Join?

An open data browser that hops between tables through the codes they share, and shows how many rows each hop would lose or multiply. It runs in the browser with no server. It's written in Stet, whose pages are experimental, and has only been tried in Chromium.

## Using it

- **Ask.** Choose two tables at the top, and press *Find a way* for the shortest chains between them. In the made-up town of Alder Bay, school results reach bus service in three hops, and one of those has lost its zeros.
- **Browse.** Pick a table to center it among those that it matches. Each card forecasts a hop. *Preview* shows the codes to blame, and *Hop* adds it to your trail.
- **Mend.** Each hop can match by other columns, ignore leading zeros or capitals, or keep its unmatched rows. The later hops follow.
- **Use the result.** Search the combined table, see which of its totals can be trusted, plot one column against another, or download it as CSV.
- **Bring your own.** Paste cells from a spreadsheet, or paste, open or drop CSV. Your tables stay in this browser, and each tab keeps its own trail.

To run it you need Stet and Node 22.15 or later.

    stet run --watch    # serves it, and shows each change
    stet prove          # proves the claims
    stet test           # runs the tests, a few of them in Chromium
    stet release        # writes the site to site/dist

In site/src, rules/ has the logic and its claims, with no state or views. library.stet and journey.stet have the state, views/ draws it, and portal/ has the made-up data.

## The rules that it keeps

| Rule | Proved, for any tables | Only tested |
|-|-|-|
| Blank values never match. | No hop matches a cell that's empty or all whitespace, whatever its settings. | That pasted text is split into the right cells. |
| Leading zeros are kept unless you choose otherwise. | With nothing ignored, a hop only matches cells that are written alike, apart from spaces around them. The step that's proposed for a link ignores nothing. | That ignoring capitals leaves zeros alone, just what ignoring zeros matches, that the checkboxes set these, and that zeros survive pasting and downloading. |
| Reported row counts equal those of the combined table. | A hop makes exactly as many rows as its forecast, and each hop starts from the count that the last one ended on. A join misses no match, and its counts of lost, repeated and unused rows are what you'd find by counting its rows. Rows before, less those lost, plus the extra copies, are the rows after. | That the page draws those counts, that the download has those rows, and how many of the first table's rows reach the end. |
| Any hop that repeats rows warns of double counting. | Unless one of a trail's hops is marked as repeating rows, no row of any table is in the combined table twice. | That the warning shows for each marked hop, and the sums that it gives as examples. |
| Columns that share only small numbers are never a likely link unless their names agree. | When two tables are searched for links, in either order, none is marked likely if its shared codes are all numbers under 1,000 and its names don't agree. | Collecting a column's codes, reading them as numbers, splitting names into words, that real links are marked likely, turning a link around for the other table, and that cards and routes use only likely links. |
| Any two columns that share a code can be chosen for a hop. | The search lists every pair of columns that share a code, likely or not. | Collecting a column's codes, turning a link around, and that the page offers each listed pair. |

The proofs take on trust the small function that looks up a row's cell. Whole trails are also compared with plain nested loops, on generated tables. Everything else is only tested: ordering links, finding routes, the examples of failed codes, totals, the plot, the drawings, saving and Undo.

## What it decides where the brief is silent

- **A lookup counts as repeating rows.** If three neighborhoods share a ward, the number of rows doesn't change, but the ward's budget is there three times. So that hop warns too.
- **A hop matches one column with one column,** and a table can be on a trail once. There are no keys of several columns, such as school and year.
- **Spaces around a code are always ignored.** "N/A" and "0" are values, and not blanks. With zeros ignored, "000" is "0", and "A007" stays as it is.
- **Links are found with zeros and capitals ignored,** so that a damaged code is still noticed, but every hop starts out exact. A link is *likely* if a third of the codes of the column with fewer are shared, and either the columns' names agree or the codes aren't small numbers or stock answers such as "yes". A cell that the page can't read as a number, such as "1,5", "+1" or "81 %", counts as text and not as a small number. Other overlaps can be tried from under the map, but aren't used for routes.
- **Two names agree** if they share a word and, leaving aside *id*, *code*, *key*, *ref*, *no* and *number*, every word of one is also in the other. Either may be the one, and capitals don't matter. So stop_id agrees with nearest_stop and with id, but not with school_id. No rule can always tell a link from a coincidence: unrelated columns whose names agree, such as two called Total or id, can still be taken for a link, so check the columns that a card names.
- **Whether a column holds amounts, rates or codes is a guess** from its name and cells. It affects totals, sorting, the plot and the spreadsheet download, but never matching. Numbers need a decimal point and not a decimal comma, and sums are exact to about 15 digits.
- **Pasted text** has its column names in the first line. Tabs between those names mean that it came from a spreadsheet, so its commas split nothing. Otherwise it's split at the commas, semicolons or bars that are between the names, and if there's more than one kind, that's a guess. Lines with nothing in them are dropped, short rows are filled with blanks, and a row with extra cells is refused.
- **Limits.** A table may have 1 MB, 10,000 rows and 60 columns. A hop that would make over 50,000 rows is counted and explained, but can't be taken.
- **The spreadsheet download** puts an apostrophe before cells such as 007 and =A1, which a spreadsheet would otherwise change or run. The other download is exact.

## Stet's parts

It uses the starter's look, data_table, dialog, tabs, menus, toasts, tooltips, uploads, icons and undo. It leaves these:

- zoomable, since the map grows to fit its cards, and becomes a list on a phone.
- panes, since the page scrolls as one document.
- combobox, since the lists to choose from are short enough for a plain select.
- sortable, since a hop depends on those before it, so they can't be put in another order.
