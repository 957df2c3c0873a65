# All the Possible Wards

`wards` counts every way to divide a small suburb into connected wards of similar population, and
shows how unusual a proposed map is among them. Nothing is sampled or estimated.

    stet build -o tmp/wards

    tmp/wards count examples/millbrook.csv    # how many valid wards and maps there are
    tmp/wards list examples/millbrook.csv     # each valid ward, and how many maps have it
    tmp/wards pairs examples/millbrook.csv    # how often each pair of neighborhoods stays together
    tmp/wards map examples/millbrook.csv 16   # any map, by its number
    tmp/wards rank examples/millbrook.csv examples/proposal.csv

`rank` reports on boundary length and on communities split, with a chart of each. Part of it reads:

    Boundary length: 8.8
    Rank 10 of 17 maps:
      9  52.9%  shorter
      1   5.9%  tied, including the proposal
      7  41.2%  longer
    The maps range from 5.4 to 10.8. Map 16 has the lowest.

A map's boundary length is the total length of the borders between its wards, without the suburb's
outer edge. A community is split if it isn't all in one ward. Rank 1 is the lowest, and maps that tie
share a rank.

A proposal that breaks a rule gets the reasons instead, and exit code 1. A mistake in a file or an
argument gives 2, and output that couldn't be written gives 3.

## The files

Both are comma-separated UTF-8 text, typed or saved from a spreadsheet. Rows can come in any order,
and a row that starts with `#` is a comment. A suburb has these rows:

| Row | Meaning |
|-|-|
| `wards,3` | The number of wards. |
| `tolerance,10%` | How far a ward may be above or below an equal share of the people, with up to 2 decimals. |
| `neighborhood,Ashgrove,1180` | A name and a population. There can be up to 32. |
| `border,Ashgrove,Elmstead,0.9` | A shared border and its length, in any one unit, with up to 3 decimals. **A corner has length 0,** or can be left out. |
| `community,Old Town,Ashgrove,Elmstead` | Optional. A name, and neighborhoods that would like to stay together. |

A proposal has a row for each ward, with its name and then its neighborhoods:
`ward,North,Ashgrove,Beacon Hill,Cedar Park,Dunmore`.

## Time and memory

Ranking a proposal in a suburb of 25 neighborhoods and 56 borders took:

| Wards | Tolerance | Maps | Time | Memory |
|-:|-:|-:|-:|-:|
| 5 | 10% | 6,270 | under 0.1 s | 13 MB |
| 8 | 50% | 11 million | 0.1 s | 31 MB |
| 8 | 100% | 1.4 billion | 3 s | 1.1 GB |
| 8 | 300% | 9.7 billion | 40 s | 10 GB |

A very loose tolerance can use up the memory, most of all with over 25 neighborhoods, or with more
borders than a flat map can have. The program then stops with no answer.

## How sure it is

**Proved,** for the suburb and the proposal as they were read:
- A proposal is accepted exactly when it has the right number of wards, every neighborhood is in
  exactly one, and each ward has a neighborhood, is connected and is within the tolerance. One that
  isn't accepted is never ranked.
- Corners never hold a ward together.
- The population limits allow exactly the whole numbers that are within the tolerance.
- Each fault that's found in a proposal is really there. Putting it into words, and finding all of
  the faults and not just one, are only tested.

**Checked on every run:** a map shown by number passes those same rules, and an accepted proposal is
among the maps that were counted. A count too large for 64 bits is reported as an error.

**Only tested:** reading the files, the wording of the reports, and all of the counting, which is the
list of wards, the number of maps, their numbering, the pairs, the scores and the ranks. The counting
is compared with a slow, obvious version on random suburbs of up to 8 neighborhoods, and the number
of maps with published figures for grids of up to 25.
