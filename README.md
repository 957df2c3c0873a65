# All the Possible Wards

`wards` counts every way to divide a small suburb into connected wards of similar population, and
shows how unusual a proposed map is among them. Nothing is sampled or estimated.

    stet build -o tmp/wards

    tmp/wards count examples/millbrook.csv    # how many valid wards and maps there are
    tmp/wards list examples/millbrook.csv     # each valid ward, and how many maps have it
    tmp/wards pairs examples/millbrook.csv    # how often each pair of neighborhoods stays together
    tmp/wards map examples/millbrook.csv 16   # any map, by its number
    tmp/wards rank examples/millbrook.csv examples/proposal.csv
    tmp/wards better examples/millbrook.csv examples/proposal.csv      # what to adopt instead
    tmp/wards changes examples/millbrook.csv examples/proposal.csv 16  # who a map would move

If any neighborhoods are in no valid ward, `count` names them after "Maps: 0". There can also be no
maps when each has a ward, if the wards don't fit together.

    These are in no valid ward: Downtown.

`rank` reports on boundary length and on communities split, with a chart of each. Part of it reads:

    Boundary length: 8.8
    Rank 10 of 17 maps:
      9  52.9%  shorter
      1   5.9%  tied, including the proposal
      7  41.2%  longer
    The maps range from 5.4 to 10.8. Map 16 has the lowest.

A map's boundary length is the total length of the borders between its wards, without the suburb's
outer edge. A community is split if it isn't all in one ward. Rank 1 is the lowest, and maps that tie
share a rank.

`better` counts the maps that are no higher than the proposal by either measure, and lower by at
least one. Its table leaves out any that another beats once the people moved are counted too:

    Better maps: 9 of 17 (52.9%)

    Map  People moved  Boundary length  Communities split
     14         2,640              8.7                  2
     16         3,030              5.4                  2
     10         5,570              6.5                  1

`changes` shows any valid map with the proposal's names for its wards, and then each neighborhood
that would move. Both commands pair the proposal's wards with the map's so that the fewest people
move, and a neighborhood moves if it isn't in the ward that's paired with its old one.

In every report, the name of a neighborhood, a community or a ward goes in double quotes if it has a
comma or a double quote, and each double quote inside it is doubled. So `"Mill, East", Park` is two
neighborhoods, and The "Flats" is shown as `"The ""Flats"""`.

A proposal that breaks a rule gets the reasons instead, and exit code 1. If it has the right number
of wards and every neighborhood in exactly one, as an old map does after a census, `changes` then
gives its usual report, and `better` gives the valid map that moves the fewest people. A mistake in a
file or an argument gives 2, and output that couldn't be written gives 3.

## The files

Both are comma-separated UTF-8 text, typed or saved from a spreadsheet. Rows can come in any order,
and a row that starts with `#` is a comment. Byte-order marks that start a line are ignored, so saved
files can be joined, but one anywhere else is part of its cell. A suburb has these rows:

| Row | Meaning |
|-|-|
| `wards,3` | The number of wards. |
| `tolerance,10%` | How far a ward may be above or below an equal share of the people, with up to 2 decimals. A ward exactly at the limit passes. |
| `neighborhood,Ashgrove,1180` | A name and a population, which may have thousands separators if it's in quotes: `"1,180"`. There can be up to 32. |
| `border,Ashgrove,Elmstead,0.9` | A shared border and its length, in any one unit, with up to 3 decimals. **A corner has length 0,** or can be left out. |
| `community,Old Town,Ashgrove,Elmstead` | Optional. A name, and neighborhoods that would like to stay together. |
| `together,Ironworks,Juniper` | Optional. Two or more neighborhoods that must stay together. |

**A community's name comes first.** One that has a neighborhood's name, whatever its case, must list
that neighborhood too. So `community,Ironworks,Juniper` is a mistake, and
`community,Ironworks,Ironworks,Juniper` is fine. A proposal's wards may have any names.

A community only affects a map's score, but a `together` row is a rule: a ward has all of its
neighborhoods or none. Rows that share a neighborhood make one group, and `count`, `list` and `pairs`
name each group in their heading. Every command then works from the wards and maps that remain,
numbered from 1, and there may be none. A `together` row never joins neighborhoods that share no
border, so **such a group needs others in its ward to link them.** A proposal is refused if no ward
has all of a group, and `better` then gives the least change that keeps it together.

A proposal has a row for each ward, with its name and then its neighborhoods:
`ward,North,Ashgrove,Beacon Hill,Cedar Park,Dunmore`.

There are three things to watch for:
- **No report lists the borders.** One that's left out counts as a corner, with no warning.
- **A comment can take several lines.** If it's valid CSV over those lines, and the last doesn't start
  with `#`, it's all comment, even where its lines look like rows. That takes a quote that opens a
  cell, as in `# Source,"the census`, and closes on a later line.
- **Names aren't matched or ordered as in a dictionary.** They match whatever their case, but a
  no-break space inside a name doesn't match a space, and IŞIK doesn't match Işık. Neighborhoods are
  shown in name order, in which Tract 10 comes before Tract 2, and Écluse after Zed.

## Time and memory

Ranking a proposal in a suburb of 25 neighborhoods and 56 borders took:

| Wards | Tolerance | Maps | Time | Memory |
|-:|-:|-:|-:|-:|
| 5 | 10% | 6,270 | under 0.1 s | 13 MB |
| 8 | 50% | 11 million | 0.1 s | 31 MB |
| 8 | 100% | 1.4 billion | 3 s | 1.1 GB |
| 8 | 300% | 9.7 billion | 40 s | 10 GB |

More borders or neighborhoods cost more. With 8 wards, a suburb of 25 neighborhoods and 60 borders
took 3 GB at 100%, and one of 32 neighborhoods and 79 borders took 7.5 GB at 50%. If the memory runs
out, the program stops with no answer, and gives exit code 102 unless the system kills it first.

`better` also visits every map, and **prints nothing until it's done.** That can take minutes even
with 25 neighborhoods, at a very wide tolerance. With 32 neighborhoods and two million maps, it took
under a second, with 4 wards or with 20. With 20 wards, 30 million maps took 14 s, and a billion
hadn't finished after three minutes. A suburb that was contrived to have a table of 2.6 million rows
took 9 to 16 s, and 0.9 GB. `changes` takes as long as `map`.

If a neighborhood is in no valid ward, every command answers within seconds, apart from the time to
find the valid wards and to print a long `list`. In a town of 32 with 24 million valid wards, `count`
took under half a second.

## How sure it is

A valid ward has at least one neighborhood, is connected, is within the tolerance, and has all of
each `together` group or none of it. A valid map has the right number of valid wards, with every
neighborhood in exactly one. src/rules.stet says that in the words that the proofs use.

**Proved,** for any suburb and proposal once their files have been read:
- Two neighborhoods in a group are never separated by a valid ward, and so never by a map that's
  counted, shown or ranked.
- Corners never hold a ward together, and the population limits allow exactly the whole numbers that
  are within the tolerance.
- A proposal is accepted exactly when it's a valid map. Otherwise it's never ranked, and `rank`
  refuses it for all of its faults and no others, without searching for maps.
- The search for wards finds each valid ward once, and nothing else.
- The neighborhoods that are found to be in no valid ward are exactly those that are in none. If there
  are any, the search for maps is never started.
- Every map that's counted is valid, and every valid map is counted once. Its wards' populations add
  up to the suburb's.
- Each number from 1 to the count gives a different valid map, and no other number gives one. A valid
  proposal gets the number of its own map, whatever the order of its wards.
- The wards that are said to fit into a map are exactly those that do. The count for each of them,
  and for each pair of neighborhoods, is taken over all of the valid maps. Each pair is given once.
- A map's scores are its boundary length and its communities split. A proposal's rank, the numbers of
  better, tied and worse maps, the range, the first map with the lowest score and the count in each
  band of a chart are all exact, and are taken over all of the valid maps.
- The count of better maps is exact. Each row of their table is a better map with its true figures,
  and every better map is equaled or beaten by a row. If maps tie, the row has the lowest number. No
  row equals or beats another, and they're in order of people moved and then boundary length.
- If any map is valid, a nearest one is found. It moves the fewest people, and has the lowest number
  of any that tie.
- The moves turn the proposal into exactly the chosen map. No neighborhood is listed twice or moved to
  its own ward, and their people add up to the people moved.
- The search gives up for too many maps only if there are more than 9,223,372,036,854,775,807.

Two parts of reading are proved too. A population from 0 to a billion, or a map's number, is read as
that number, with its thousands separators or without them. And merging the `together` rows leaves no
neighborhood in two groups, and allows exactly the wards that the rows themselves allow.

**Where the proofs stop.** They don't show that every row of a file is read, so a group is sure to be
kept only if the heading of `count` names it. They end at the figures, before those are put into words
and tables. They're about runs that finish, so they don't rule out a crash, or running out of time or
memory. They don't say which map gets which number.

**Checked on every run:**
- People moved is the fewest that any pairing of the wards gives. The solver that pairs them isn't
  proved, so each of its answers is checked, and the program would stop with no report if one failed.
  It's proved that an answer that passes moves the fewest people, whatever the order of the wards, and
  so is the same in `better` and `changes`. It's also proved that ties go to the fewest neighborhoods,
  and then, for each of the proposal's rows in turn, to the ward whose first neighborhood comes first.
- No sum overflows unnoticed, and a proposal's wards have only the suburb's own neighborhoods.
- A population or a map's number that has a comma is accepted only if writing the number back with
  separators gives the same text.

**Only tested:**
- The rest of reading the files and the arguments, such as telling rows from comments, matching
  names and the rule for a community's name, and the exit codes for mistakes and lost output. That
  byte-order marks at the starts of lines change nothing is tried on random files.
- The reports: their wording, percentages, order of rows and widths of bands, listing and counting
  the valid wards that were found, naming the neighborhoods that are in none, and putting each figure
  in the right place.
- That the answer comes quickly when a neighborhood is in no valid ward, on suburbs of 32.
- That the solver's answers do pass their check, on random tables of up to 32 wards.
- What `better` and `changes` print after a refusal, and that `map` numbers wards by their first
  neighborhoods, as the rule for ties assumes.
- The order of the groups, and that the order of their rows doesn't affect them. That a suburb with no
  groups has the answers and map numbers that it always had is checked on one large suburb.
- How names are quoted, and that a ward's list reads back as exactly its neighborhoods. Both are tried
  on random names.
- That a map's number doesn't depend on the order of the rows, the borders' directions or lengths,
  the corners or the communities. That's tried on random towns of up to 25 neighborhoods.
- That the program does finish. Its figures are compared with a slow, obvious version on random
  suburbs of up to 8 neighborhoods, with a plain search on towns of up to 32 whose populations all
  differ, and with published counts for grids of up to 25. The random suburbs, and towns of up to 25,
  are tried with groups too. People moved is compared with trying every pairing, and with a library's
  solver for up to 32 wards.
- The message for too many maps, with a small limit.

The scripts in slow/ are run by hand, with `PROGRAM` set to the built program. One checks a published
total, and the other tries a count on each side of the real limit.

The claims are on the functions that they're about. Their lemmas are beside them or in src/proofs/,
and `stet prove --list-claims` lists them.
