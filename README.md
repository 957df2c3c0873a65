# All the Possible Wards

`wards` is for a suburban board that has been handed a ward map, and wonders what the alternatives
were. It counts every way to divide the suburb into connected wards of similar population, and shows
how unusual the proposed map is among them. Nothing is sampled or estimated.

A *valid ward* has at least one neighborhood, is connected by more than corners, has a population
within the tolerance, and has all or none of each group of neighborhoods that must stay together. A
*valid map* has the right number of valid wards, with every neighborhood in exactly one.

## Ranking a proposal

You need two files, whose rows are described under [The files](#the-files):
- **The suburb** gives the neighborhoods, their populations and borders, the number of wards and the
  tolerance. It may also name communities that would like to stay in one ward.
  examples/millbrook.csv is a suburb of 12 neighborhoods.
- **The proposal** lists each ward's neighborhoods. examples/proposal.csv divides Millbrook in three.

Build the program and rank that proposal, from this folder:

    stet build -o tmp/wards
    tmp/wards rank examples/millbrook.csv examples/proposal.csv

The second command prints this:

    The proposal is valid. It's map 15 of 17.

    Ward     People  Neighborhoods
    North     4,200  Ashgrove, Beacon Hill, Cedar Park, Dunmore
    Central   4,570  Fairview, Glebe, Harbor, Lakeside
    South     4,280  Elmstead, Ironworks, Juniper, Kingsmead

    Boundary length: 8.8
    Rank 10 of 17 maps:
      9  52.9%  shorter
      1   5.9%  tied, including the proposal
      7  41.2%  longer
    The maps range from 5.4 to 10.8. Map 16 has the lowest.

          5 to 5.4  1  ######
        5.5 to 5.9  0
          6 to 6.4  1  ######
        6.5 to 6.9  1  ######
          7 to 7.4  2  ############
        7.5 to 7.9  0
          8 to 8.4  2  ############
        8.5 to 8.9  5  ############################## <- the proposal
          9 to 9.4  2  ############
        9.5 to 9.9  1  ######
        10 to 10.4  0
      10.5 to 10.9  2  ############

    Communities split: 3 of 4 (Old Town, Waterfront, North School)
    Rank 9 of 17 maps:
      8  47.1%  fewer
      7  41.2%  tied, including the proposal
      2  11.8%  more
    The maps range from 1 to 4. Map 10 has the lowest.

      1  2  #########
      2  6  ##########################
      3  7  ############################## <- the proposal
      4  2  #########

So Millbrook has 17 valid maps. Nine of them have a shorter boundary than the proposal, and eight split
fewer communities. Each chart shows how many maps have each score.

A map's boundary length is the total length of the borders between its wards, without the suburb's
outer edge. A community is split if it isn't all in one ward. Rank 1 is the lowest, and maps that tie
share a rank.

A proposal that isn't a valid map gets the reasons in place of a ranking, and exit code 1. In any
command, a mistake in a file or an argument gives exit code 2, and output that couldn't be written
gives 3.

## The other commands

| Command | What it shows |
|-|-|
| `wards count SUBURB` | How many valid wards and maps there are. |
| `wards list SUBURB` | Each valid ward, and how many maps have it, even if none do. |
| `wards pairs SUBURB` | How often each pair of neighborhoods stays together. |
| `wards map SUBURB NUMBER` | The map that has that number. |
| `wards better SUBURB PROPOSAL` | What the board could adopt in place of the proposal. |
| `wards changes SUBURB PROPOSAL NUMBER` | Who would move if it adopted that map. |

If any neighborhoods are in no valid ward, `count` names them after "Maps: 0". There can also be no
maps when each has a ward, if the wards don't fit together.

`better` counts the maps that are no higher than the proposal by either measure, and lower by at
least one. Its table leaves out any that another beats once the people moved are counted too, and of
maps that tie, it gives the lowest number. For Millbrook's proposal, its report ends like this:

    Better maps: 9 of 17 (52.9%)

    Map  People moved  Boundary length  Communities split
     14         2,640              8.7                  2
     16         3,030              5.4                  2
     10         5,570              6.5                  1

`changes` shows any valid map with the proposal's names for its wards, and then each neighborhood
that would move. Both commands pair the proposal's wards with the map's so that the fewest people
move, and a neighborhood moves if it isn't in the ward that's paired with its old one. If pairings
tie, the one that moves the fewest neighborhoods is used. If they still tie, each of the proposal's
rows in turn takes the lowest ward number that it can, as `map` numbers them.

These two commands can go on after a refusal, if the proposal has the right number of wards and every
neighborhood in exactly one, as an old map does after a census. `changes` then gives its usual report,
and `better` gives the valid map that moves the fewest people, or the first of several that tie. The
exit code is still 1.

In every report, the name of a neighborhood, a community or a ward goes in double quotes if it has a
comma or a double quote, and each double quote inside it is doubled. So `"Mill, East", Park` is two
neighborhoods, and The "Flats" is shown as `"The ""Flats"""`.

## The files

Both are comma-separated UTF-8 text, typed or saved from a spreadsheet. Rows can come in any order,
and a row that starts with `#` is a comment. Byte-order marks that start a line are ignored, so saved
files can be joined, but one anywhere else is part of its cell. A suburb has these rows:

| Row | Meaning |
|-|-|
| `wards,3` | The number of wards. |
| `tolerance,10%` | How far a ward may be above or below an equal share of the people, with up to 2 decimals. A ward exactly at the limit passes. |
| `neighborhood,Ashgrove,1180` | A name and a population, which may have thousands separators if it's in quotes: `"1,180"`. There can be up to 32. |
| `border,Ashgrove,Elmstead,0.9` | A shared border and its length, in any one unit, with up to 3 decimals. **A corner has length 0,** or can be left out. |
| `community,Old Town,Ashgrove,Elmstead` | Optional. A name, and neighborhoods that would like to stay together. |
| `together,Ironworks,Juniper` | Optional. Two or more neighborhoods that must stay together. |

**A community's name comes first.** One that has a neighborhood's name, whatever its case, must list
that neighborhood too. So `community,Ironworks,Juniper` is a mistake, and
`community,Ironworks,Ironworks,Juniper` is fine. A proposal's wards may have any names.

A community only affects a map's score, but a `together` row is a rule: a ward has all of its
neighborhoods or none. Rows that share a neighborhood make one group, and `count`, `list` and `pairs`
name each group in their heading. Every command then works from the wards and maps that remain,
numbered from 1, and there may be none. A `together` row never joins neighborhoods that share no
border, so **such a group needs others in its ward to link them.** A proposal is refused if no ward
has all of a group, and `better` then gives the least change that keeps it together.

A proposal has a row for each ward, with its name and then its neighborhoods:
`ward,North,Ashgrove,Beacon Hill,Cedar Park,Dunmore`.

There are three things to watch for:
- **No report lists the borders.** One that's left out counts as a corner, with no warning.
- **A comment can take several lines.** If it's valid CSV over those lines, and the last doesn't start
  with `#`, it's all comment, even where its lines look like rows. That takes a quote that opens a
  cell, as in `# Source,"the census`, and closes on a later line.
- **Names aren't matched or ordered as in a dictionary.** They match whatever their case, but a
  no-break space inside a name doesn't match a space, and IŞIK doesn't match Işık. Neighborhoods are
  shown in name order, in which Tract 10 comes before Tract 2, and Écluse after Zed.

## Time and memory

Ranking a proposal in a suburb of 25 neighborhoods and 56 borders took:

| Wards | Tolerance | Maps | Time | Memory |
|-:|-:|-:|-:|-:|
| 5 | 10% | 6,270 | under 0.1 s | 13 MB |
| 8 | 50% | 11 million | 0.1 s | 31 MB |
| 8 | 100% | 1.4 billion | 3 s | 1.1 GB |
| 8 | 300% | 9.7 billion | 40 s | 10 GB |

More borders or neighborhoods cost more. With 8 wards, a suburb of 25 neighborhoods and 60 borders
took 3 GB at 100%, and one of 32 neighborhoods and 79 borders took 7.5 GB at 50%. If the memory runs
out, the program stops with no warning or answer, and gives exit code 102 unless the system kills it
first. It can count up to 9,223,372,036,854,775,807 maps.

`better` also visits every map, and **prints nothing until it's done.** That can take minutes even
with 25 neighborhoods, at a very wide tolerance. With 32 neighborhoods and two million maps, it took
under a second, with 4 wards or with 20. With 20 wards, 30 million maps took 14 s, and a billion
hadn't finished after three minutes. A suburb that was contrived to have a table of 2.6 million rows
took 9 to 16 s, and 0.9 GB. `changes` takes as long as `map`.

If a neighborhood is in no valid ward, every command answers within seconds, apart from the time to
find the valid wards and to print a long `list`. In a town of 32 with 24 million valid wards, `count`
took under half a second.

## What is proved, and what is only tested

The compiler proves the rules below for every suburb and proposal, once their files have been read.
src/rules.stet defines a valid ward and a valid map in the words that the proofs use, and is the file
to read first if you doubt them. `stet prove --list-claims` lists every claim.

### Proved
- **The verdict is right.** A proposal is accepted exactly when it's a valid map. Otherwise it's never
  ranked, and `rank` refuses it for all of its faults and no others.
- **Every valid map is counted once, and nothing else is.** Each has its own number, whatever its
  wards are called. So no map leaves anyone out, relies on a corner, misses the tolerance or separates
  a group.
- **The ranking is exact.** The proposal's scores are right, and every figure that compares it with
  other maps, including the charts, is taken over all of the valid maps.
- **No better map is missed.** Their count is exact, and each is equaled or beaten by a row of the
  table. Each row is a better map with its true figures, and no row equals or beats another. If any
  map is valid, the nearest one to a refused proposal is found.
- **The listed moves turn the proposal into exactly the chosen map,** and their people add up to the
  people moved.
- **The wards and pairs are right.** Each valid ward is found and counted once. The wards that fit
  into a map, the neighborhoods that are in no valid ward, and the counts of maps for each ward and
  each pair are all exact.
- **The search gives up only past the largest count.** It isn't started for a proposal that `rank`
  refuses, or if a neighborhood is in no valid ward.

The proofs stop short in three ways. They don't show that every row of a file is read, so a group is
sure to be kept only if the heading of `count` names it. They end at the figures, before those are put
into words and tables. And they're about runs that finish, so they don't rule out a crash, or running
out of time or memory.

### Checked on every run
The solver that pairs a proposal's wards with a map's isn't proved, so each of its answers is checked.
It's proved that an answer that passes moves the fewest people, and settles ties as described above.
The program also checks that no sum overflows, that a proposal has only the suburb's neighborhoods,
and that a number's commas are in the right places. If the solver or a sum were wrong, it would stop
with no report.

### Only tested
- **Reading the files and the arguments** is only tested, along with the exit codes for mistakes and
  lost output. Two parts of it are proved: a population or a map's number is read correctly with or
  without its separators, and merging `together` rows into groups doesn't change what they allow.
- **Printing the reports** is only tested. That covers their wording, percentages, quoted names, the
  order of most rows, the total at the end of `list`, and putting each figure in its place.
- **Which map gets which number** is only tested, as is the way that `map` numbers its wards. Random
  towns show that the order of the rows, the borders' lengths and the communities don't affect it.
- **That the program finishes in good time,** and that the solver passes its check, is only tested, on
  suburbs of up to 32 neighborhoods.

The tests also compare the figures with a slow, obvious version on random suburbs of up to 8
neighborhoods, with a plain search on towns of up to 32, and with published counts for grids of up to
25. `stet test --scripts` runs them. The scripts in slow/ are run by hand, with `PROGRAM` set to the
built program. One checks a published total, and the other tries a count on each side of the limit.
