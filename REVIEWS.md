# Reviews

Each review describes the commit that it names. These have been mended since:

- From the first, bugs 1 and 2, and the owner's case 2, apart from ditto marks in a lone column.
- From the second, bug 1, and the missing codes in the owner's case 1.

## 2027-01-08, at a810eaa

I built the site and drove it in Chromium. I tried:

- Two hops over odd codes, with random boxes, Undo and reloads. In all 350 states, the counts, the warnings and the exact download agreed with a separate model.
- About 30 awkward pastes, the spreadsheet download, totals, the plot, and routes that are too large.
- Full storage with two tabs open. The page says that it couldn't save, and neither tab erased the other's tables.
- The largest tables, long cells, and many files at once.

I found three bugs, all on input within README.md's limits. None is a wrong row or count. Below, a slash with a space on each side starts a new line.

### Bugs

**1. A hop by a long cell crashes the tab, and a reload crashes it again.** Paste these in order:

```python
def wards(column):  # 864 KB
    return f"outline,ward,{column}\n" + "".join(
        f"{i}{' 1.234567 2.345678' * 16000},W{i},{i * 1000 + 7 + len(column)}\n" for i in range(3))

Wards, People = wards("budget"), wards("population")
Homes = "ward,price\n" + "".join(f"W{i % 3},{i % 4}\n" for i in range(10000))
```

Hop to Wards. The card for People now proposes `outline = outline`, 10,000 → 10,000 rows. Press its *Hop*.

- **Right:** the 10,000 rows that the card promised, or a refusal with a reason. README.md only says that this is slow.
- **Seen:** the tab crashes in 4 s, and again when it's reloaded, so she can't reach her trail to remove the hop. *Preview*, where she could have chosen `ward = ward`, crashes it too. So does a trail of 50,000 rows with eight outlines of 108 KB.

**2. Sorting the combined table by a long cell crashes the tab.** Paste these, hop from Homes to Wards by `ward`, and click the heading `outline`.

```python
Wards = "outline,ward,budget\n" + "".join(  # 144 KB
    f"{i}{' 1.234567 2.345678' * 1000},W{i},{i * 1000 + 13}\n" for i in range(8))
Homes = "ward,price\n" + "".join(f"W{i % 8},{i % 4}\n" for i in range(10000))
```

- **Right:** sorted rows within a second or so, as the column has only eight different cells. The hop itself takes under a second.
- **Seen:** the page freezes for 45 s, and then the tab crashes. With 300 in place of 1000, which is a table of 43 KB, it sorts after freezing for 28 s.

**3. Opening a folder's worth of small files takes minutes.** Choose these 50 files, 2.2 MB in all, together in *Open files*.

```python
for k in range(50):
    open(f"t{k}.csv", "w").write("school,name," + ",".join(f"c{c}" for c in range(12)) + "\n" + "".join(
        f"S{i},School {i}," + ",".join(str((i * 7919 + c * 104729 + k * 611) % 9000) for c in range(12)) + "\n"
        for i in range(600)))
```

- **Right:** about 5 s, which is what a reload takes to read and link the same 50 tables.
- **Seen:** 96 s. Adding a table of one cell afterward takes 6 s. A hundred such files of 200 rows, 1.5 MB in all, took about 3 minutes while another test was running.

### For the owner to decide

README.md allows each of these, but each could hurt or mislead a user.

1. **A link that needs punctuation ignored can push aside one that's exact.** From `ward,rate / North,1.5 / South,2.5 / North,3.5` to `ward,rate / North,15 / South,25 / South,35`, the card says `rate = rate`, 3 → 0 rows. "Find a way" says "Only if you ignore punctuation", and *Match them* offers to match 1.5 with 15. Yet `ward = ward` keeps every row exactly. Before the last ticket, at 96c016c, the card said `ward = ward` and the answer was Yes. A `date` column that's written `2026-01-05` on one side and `2026/01/05` on the other does the same.
2. **Ditto marks can still swallow a row, with no warning.** With tabs for the commas, paste `id,ward,n / 1,North,5 / 2,",6 / 3,",7 / 4,South,8 / Source: council`. Rows 2 and 3 become one, and Totals says that `n` is 20 and "is right", though it adds up to 26. A quoted cell of two lines, in place of the last line, does the same. In one column, `ward / North / " / " / South` gives two rows.
3. **"Yes" can be said when no row could get through.** A is `kind` over 250 rows of `x`. M is `kind,stop` over 250 rows of `x,S9`, then `y,S1 / y,S2`. B is `stop,n / S1,1 / S2,2`. From A to B, the answer is "Yes, in 2 hops", because the first hop is too large to finish. But S9 isn't in B.
4. **"They share no code" can be false.** From `school,ward / S1,North / S2,North / S3,South / S4,South` to `school,mp / S1,Ann / S7,Ann / S8,Bo / S9,Bo`, with `ward,mp / North,Ann / South,Bo` as a third table, the headline says so. Both have the school S1, but share too few codes for a likely link.
5. **A point that sets off thousands gives a wrong total that "is right".** `ward;budget / W1;1.250 / W2;900` adds up to 901.250, though its semicolons suggest that it means 2,150.
6. **A lone column whose name has a comma is split.** `Cost, net / 1,200 / 950` is accepted as two columns, with 1 and 200 in its first row.

## 2027-01-08, a second look, at 660bf1e

The code is the same as above, so that review's findings stand. I drove the built site in Chromium, and tried:

- About 17,000 random clicks in two tabs, on trails of up to seven hops, with tables removed and put back. None gave an error. At 219 reloads I compared the map and the trail before and after, and they were the same.
- What she does next once storage is full, double clicks, and changes that are refused as too large.
- Long sums against exact ones, the plot and the pages of rows while a hop changes, and pasting a download back in.
- About 30 more pastes, searches in other scripts, right-to-left names, and a phone's width.
- Nine hops of 50,000 rows, a plot of 10,000 dots, six tables of 60 columns that all overlap, and downloads near 200 MB. The slowest was a download, at 23 s.

I found five bugs. The first loses data, and the rest are small. None is a wrong join or row count.

### Bugs

**1. Once the notice about saving is dismissed, later tables are lost with no warning.** Open these six files, of which five fit in the browser's storage.

```python
for k in range(6):  # 979 KB each
    open(f"Big{k}.csv", "w").write("id,note\n" + "".join(f"{k}-{i},{'x' * 90}\n" for i in range(10000)))
```

The page says "Your changes couldn't be saved on this device." Press its *Dismiss*. Paste `ward,n / North,1` as Small, and reload.

- **Right:** Small is kept, as README.md says that tables are, or she's told that it wasn't. There's room for it: pasted again after the reload, it's kept.
- **Seen:** the page says only "Added Small, which matches 0 tables", and Small is gone after the reload.
- **With a second tab, making room doesn't help.** Before pasting Small, switch *Include the portal* in another tab, and then remove Big0 to Big4 in the first. It lists just Big5 and Small, with no notice. A reload loses both, and brings back the five that she removed.

**2. Columns that match in full are called a coincidence.** Hide the portal, and go from `tract,people / 4001.01,5 / 4001.02,6 / 4002.01,7` to `census_area,income / 4001.01,50 / 4001.02,60 / 4002.01,70`.

- **Right:** a card and "Yes". README.md says that a link is likely if a third of the codes are shared, and they aren't small numbers or stock answers. These are all shared, and all over 1,000. Written as `400101`, they do get a card.
- **Seen:** no card, "probably by coincidence", and "Not with these tables". It's the same from `my_school,kids / Oakfield Primary,2` to `name,score / Oakfield Primary,71 / Elm Road,64`. A test in links.tests expects 1000.5 to make no likely link, so that test and README.md disagree.

**3. A long sum is off by cents, and "is right".** Start from a table whose column `amount` has 10,000 rows of `5000000.10`, and open Totals.

- **Right:** 50,000,001,000.00. That's 13 digits, and README.md says that sums are exact to about 15.
- **Seen:** 50,000,000,999.99 in all three sums. With `25000000.10`, they're four cents over.

**4. Hebrew names turn a hop around.** Paste `school,m / אלון,10 / אלון,20 / אלון,30` under the name תקציב (budget). Then paste `school,n / אלון,1 / אלון,2` under the name תלמידים (pupils), and hop to the budget.

- **Right:** the hop's heading has an arrow from the pupils to the budget, and the repeated code is followed by "2 × 3 = 6 rows".
- **Seen:** on the screen, the arrow points from the budget to the pupils. The repeat is drawn as "6 = 3 × 2", then the code, then "rows". The trail's summary puts the count that reached the end before the table's name.

**5. A new tab reports the loss of a trail that she never had.** Paste any table, turn off *Include the portal*, and open the page in a new tab.

- **Right:** an empty trail and no warning, since she has taken no hop and removed no table.
- **Seen:** "Your trail was cut short, because one of its tables is gone."

### For the owner to decide

1. **The spreadsheet download can turn some of a column's amounts into text.** In `school,grant / S1,"1,200" / S2,950 / S3,12.50 / S4,N/A / S5,N/A / S6,N/A`, half the cells are missing, so `grant` is taken for codes and gets no total. The download has `'1,200`, `950` and `'12.50`, so a spreadsheet's SUM would be 950 in place of 2,162.50. A column called "Spend this year" gets the same apostrophes with no cell missing, and sorts 1,200 before 950.
2. **Codes that look identical can fail to match, with no hint.** `Café Row` doesn't match the same name with its accent as a separate character, nor `Elm` the same with a zero-width space after it. Even with all three boxes ticked, each "isn't on the other side", though she can see it there.
3. **Different currencies are added together.** `item,cost / A,$10 / B,£20 / C,€30` adds up to 60, which "is right".
