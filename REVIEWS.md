# Reviews

## 2027-01-09, at bd412fe (after `together` rows)
One small bug, in reading files. I found no wrong figure for a suburb that was read correctly.

### What I tried
- All seven commands against a separate brute-force model, on 2,400 random suburbs of up to 8
  neighborhoods, about 450 of which had several maps. They had overlapping groups, groups with no
  shared border, corners, ties, zero and billion populations, quoted names, and proposals that were
  valid, unbalanced or incomplete. Everything matched.
- Connected groups against merging the rows by hand, on 6,500 towns of 25 or 32 neighborhoods. The
  counts matched. The slowest took 8 s, and slow ones took up to about 2.5 times as long as by hand.
  Another 800 towns, some with far-apart groups, were timed with `count` and `better`.
- Suburbs with no groups against the program from before the ticket: `pairs` and `map` were the same
  on 300 towns, and `count` was the same, and about as quick, on six heavy ones.
- Bad `together` rows, odd numbers and names, stray quotes, joined, doubled and empty files, other
  encodings, a link, a pipe and a full disk.

### Bug: a comment is misread if a byte-order mark starts it partway through a file
That happens when a file that was saved with the mark is joined onto another. A row can then be
dropped with no warning, though it takes two typed comments with a quote that spans them.

    printf '\357\273\277# The board said,"keep these\ntogether,Ashgrove,Elmstead\n# in one ward"\n' > wishes.csv
    cat examples/millbrook.csv wishes.csv > joined.csv
    tmp/wards rank joined.csv examples/proposal.csv

- **Right answer:** exit code 2, with "line 52: this comment's quote ends on line 54, with a row in
  between". NOTES.md says that such a file is refused. It is without the mark, and when the mark and
  these lines start the file. Joined files with marks are otherwise read, and a test covers them.
- **What it did:** exit code 0, with "The proposal is valid. It's map 15 of 17." The `together` row
  is ignored, and that proposal separates Ashgrove from Elmstead.

A milder case is likelier. Join on a file that has the mark, then `# The "school" wish`, and then
`together,Ironworks,Juniper`. `count` should give 13 maps, as it does without the mark, since a typed
comment may have a stray quote. It gave exit code 2, with "line 52: an unquoted cell contains a quote".

### For the owner to decide
1. **Should a `together` row join neighborhoods that share no border?** This is the open question in
   NOTES.md, and it can hurt. Take 2 wards at 10%, with Island (10 people, no borders), Quay (90) and
   Town (100), and a border between Quay and Town. With `together,Island,Quay`, `count` says "Kept
   together: Island, Quay." and "Maps: 0", and gives no hint why. Merging the two by hand gives one map.
2. **Should `better` warn before a long wait?** README.md says that it visits every map, but its slow
   examples have 32 neighborhoods and 20 wards. A town of 25, with 8 wards at 100%, had 3.7 billion
   maps. `count` took 2 s, and `better` on a refused proposal had printed nothing after two minutes,
   not even the refusal. Every town of 25 that I tried at 50% or less took under 8 s.
3. **Should a comment's open quote be able to swallow rows?** It's refused only if it closes on another
   comment. Add the three lines `# Source,"the census`, `together,Ironworks,Juniper` and
   `community,Pipe 12",Glebe` to Millbrook. They're valid CSV for one comment, so `count` gives 17 maps
   and not 13, with no warning. The last line would be a mistake by itself.
4. **Is "name order" meant to be a dictionary's?** Today Écluse comes after Zed, and Tract 10 before
   Tract 2. Changing that would change maps' numbers.
