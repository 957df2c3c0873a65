# Reviews

## 2027-01-09, at bd412fe (after `together` rows)
One small bug, in reading files. I found no wrong figure for a suburb that was read correctly.

### What I tried
- All seven commands against a separate brute-force model, on 2,400 random suburbs of up to 8
  neighborhoods, about 450 of which had several maps. They had overlapping groups, groups with no
  shared border, corners, ties, zero and billion populations, quoted names, and proposals that were
  valid, unbalanced or incomplete. Everything matched.
- Connected groups against merging the rows by hand, on 6,500 towns of 25 or 32 neighborhoods. The
  counts matched. The slowest took 8 s, and slow ones took up to about 2.5 times as long as by hand.
  Another 800 towns, some with far-apart groups, were timed with `count` and `better`.
- Suburbs with no groups against the program from before the ticket: `pairs` and `map` were the same
  on 300 towns, and `count` was the same, and about as quick, on six heavy ones.
- Bad `together` rows, odd numbers and names, stray quotes, joined, doubled and empty files, other
  encodings, a link, a pipe and a full disk.

### Bug: a comment is misread if a byte-order mark starts it partway through a file
That happens when a file that was saved with the mark is joined onto another. A row can then be
dropped with no warning, though it takes two typed comments with a quote that spans them.

    printf '\357\273\277# The board said,"keep these\ntogether,Ashgrove,Elmstead\n# in one ward"\n' > wishes.csv
    cat examples/millbrook.csv wishes.csv > joined.csv
    tmp/wards rank joined.csv examples/proposal.csv

- **Right answer:** exit code 2, with "line 52: this comment's quote ends on line 54, with a row in
  between". NOTES.md says that such a file is refused. It is without the mark, and when the mark and
  these lines start the file. Joined files with marks are otherwise read, and a test covers them.
- **What it did:** exit code 0, with "The proposal is valid. It's map 15 of 17." The `together` row
  is ignored, and that proposal separates Ashgrove from Elmstead.

A milder case is likelier. Join on a file that has the mark, then `# The "school" wish`, and then
`together,Ironworks,Juniper`. `count` should give 13 maps, as it does without the mark, since a typed
comment may have a stray quote. It gave exit code 2, with "line 52: an unquoted cell contains a quote".

### For the owner to decide
1. **Should a `together` row join neighborhoods that share no border?** This is the open question in
   NOTES.md, and it can hurt. Take 2 wards at 10%, with Island (10 people, no borders), Quay (90) and
   Town (100), and a border between Quay and Town. With `together,Island,Quay`, `count` says "Kept
   together: Island, Quay." and "Maps: 0", and gives no hint why. Merging the two by hand gives one map.
2. **Should `better` warn before a long wait?** README.md says that it visits every map, but its slow
   examples have 32 neighborhoods and 20 wards. A town of 25, with 8 wards at 100%, had 3.7 billion
   maps. `count` took 2 s, and `better` on a refused proposal had printed nothing after two minutes,
   not even the refusal. Every town of 25 that I tried at 50% or less took under 8 s.
3. **Should a comment's open quote be able to swallow rows?** It's refused only if it closes on another
   comment. Add the three lines `# Source,"the census`, `together,Ironworks,Juniper` and
   `community,Pipe 12",Glebe` to Millbrook. They're valid CSV for one comment, so `count` gives 17 maps
   and not 13, with no warning. The last line would be a mistake by itself.
4. **Is "name order" meant to be a dictionary's?** Today Écluse comes after Zed, and Tract 10 before
   Tract 2. Changing that would change maps' numbers.

## 2027-01-09, at a569ea3 (a second look, where the first didn't go)
One bug: minutes of searching when it's plain that there are no maps. I found no wrong figure and no
crash. The program hasn't changed since the review above, so its bug and questions still stand.

### What I tried
- All seven commands against a new brute-force model, on 2,738 suburbs of 9 to 32 neighborhoods, of
  which 1,424 had several maps. They were rings, trees, wheels, ladders, islands and tangles, with
  up to 150 communities, lengths from 0.001 to a billion, and many ties and empty neighborhoods. The
  figures, percentages, charts' bands and bars, tables of better maps and moves all matched.
- Times on about 1,100 lopsided towns of 25 to 32 neighborhoods: one neighborhood or group that's too
  big, skewed populations, parks, a green belt, groups that cross, and just one or two wards.
- `rank` on 25 neighborhoods with lengths in feet to three decimals, and with 2,000 communities.
  Neither cost much more than usual. A proposal of 100,000 rows was refused in 0.2 s.
- Both example files cut short at every byte, and 15,000 runs on randomly damaged copies.
- Exponents, signs and overflow in numbers, line breaks inside cells, names in other scripts, names
  that look like rows or comments, swapped arguments, and the program's output piped back in.

### Bug: four minutes to find no maps, when one neighborhood is too big for any ward
This town has 32 neighborhoods and 85 borders, and can be drawn flat. Downtown is in the middle, with
eight neighbors, and the others spiral around it.

    awk 'BEGIN { print "wards,5\ntolerance,50%\nneighborhood,Downtown,14000"
      for (i = 1; i <= 31; i++) {
        print "neighborhood,N" i ",1000"
        if (i <= 8) print "border,Downtown,N" i ",1"
        if (i <= 30) print "border,N" i ",N" i+1 ",1"
        if (i <= 24) print "border,N" i ",N" i+7 ",1"
        if (i <= 23) print "border,N" i ",N" i+8 ",1" } }' > town.csv
    tmp/wards count town.csv

- **Right answer:** "Maps: 0", within seconds. A ward may have at most 13,500 people, and Downtown
  alone has 14,000. Without Downtown's eight borders, `count` gives the same report, with the same
  24,206,926 valid wards, in 0.3 s.
- **What it did:** printed nothing for 225 to 245 s, used 1 GB, and then gave that answer. On a
  proposal with Downtown as one ward, `better` took 235 s to print the refusal and "There are no
  valid maps."

A `together` row can cause it too. Give Downtown 7,000 people and N4 8,000, and add
`together,Downtown,N4`: that took 109 s. With 4 wards it took 83 s at 25% (Downtown 15,000), and 13 s
at 10% (Downtown 12,000). Irregular towns of 32 with one such neighborhood took up to 100 s, though
most took under 3 s.

It's a small bug, since the answer is right and it needs a suburb near the limit of 32. Towns of 25
took about a second at most, at 50% or less. README.md warns that large suburbs cost more, but its
slow examples all have millions of maps to count.

### For the owner to decide
1. **Should "Maps: 0" say why, when the reason is simple?** In the town above, nothing in `count`'s
   report points to Downtown.
2. **Should a `community` row that seems to have no name be questioned?** A `together` row has no
   name, so it's easy to write `community,Ironworks,Juniper` by analogy. That's read as a community
   called Ironworks that has only Juniper, and so can never be split. As Millbrook's only community,
   `rank` says that all 17 maps tie, with no warning. With a name, 4 of them split it.
3. **Should the clerk be able to see which borders were read?** No report counts or lists them, and
   one that's left out is taken as a corner. Without `border,Elmstead,Juniper,0.3`, Millbrook's
   proposal is still map 15 of 17, but ranks 11th and not 10th. With the file cut short before
   `border,Juniper,Kingsmead`, there are 6 maps and the proposal is refused as not connected.
4. **How loosely should names match?** Cedar Park with a no-break space, as pasted from a web page,
   gets "the suburb has no neighborhood named "Cedar Park"", which looks untrue. And though NOTES.md
   says that names match whatever their case, the Turkish IŞIK doesn't match Işık. Both give exit
   code 2 and the line, so neither gives a wrong figure.
