# Notes

## Open questions
None.

## Rules that must always hold
1. In every map, each neighborhood is in exactly one ward, and there are as many wards as I asked for.
2. Every ward is in one piece. Touching at a corner never joins two neighborhoods.
3. No ward's population is outside the tolerance, even by a fraction of a person.
4. Every valid map is counted once and has one number. Renaming wards never makes another map.
5. A proposal that breaks a rule is told why, and gets no ranking. One that breaks none is ranked.
6. The counts for pairs and rankings are exact, and are taken over all of the valid maps.
7. A population gives the same answers with its separators as without them, and a misplaced comma is
   never read as a number.
8. From a ward's list of neighborhoods I can tell exactly which ones it has, whatever their names are.
9. No better map is missed. Each is counted, and some row of the table equals or beats it in people
   moved, boundary length and communities split.
10. People moved is the fewest that any pairing gives, and is the same in `better` and `changes`,
    however the proposal's wards are named or ordered.
11. Making the listed moves turns the proposal into exactly the map shown.
12. Neighborhoods that I keep together are never separated in a ward that's listed, or in a map that's
    counted, shown or ranked.
13. A byte-order mark at the start of a line never changes an answer.
14. `count` names exactly the neighborhoods that are in no valid ward.

## Other rules
Reading the files:
- Lines may end in LF, CR LF or CR, even within one file.
- A typed comment may have a stray quote. If a quote opens on one line that starts with `#` and closes
  on another, with other text between them, the file could mean two things, and is refused.
- Populations and lengths go up to a billion, and the tolerance up to 10,000%. It needs its % sign.
- A population or a map's number may have commas only as thousands separators: one to three digits
  that don't begin with 0, and then exactly three after each comma, with no sign. Any other comma in a
  number is a mistake, including any in a length or the tolerance, where it could be a decimal point.
- A border is given once, in either direction. A second row for the same pair is a mistake.
- Communities may overlap, and a `together` row may repeat another, or part of one.
- A proposal that names an unknown neighborhood, lists one twice in a ward or repeats a ward's name
  has a mistake in its file, and isn't judged.

Counting and ranking:
- A suburb with no valid maps isn't an error, and its count is 0. One with too many to count gives
  exit code 2.
- A map's number depends only on the neighborhoods' names and populations, which of them share
  borders, the groups, the number of wards and the tolerance. A lower number doesn't mean a better map.
- A community counts as split once, however many wards it's spread over. If a suburb has no
  communities, a proposal isn't ranked by them.

Refusing a proposal:
- An empty ward is reported as empty, even if the tolerance would allow it no people, and never also
  as having too few.
- If one ward has all of a group and another has some of it too, the proposal is just told which
  neighborhoods are in more than one ward.
- If the number given to `changes` is bad too, that mistake comes first, with exit code 2 and no
  refusal. But a proposal that stops at its refusal gets it without a search, so then a whole number
  isn't checked against the maps.

The reports:
- A share is shown as 0.0% or 100.0% only if it's exactly that.
- A neighborhood with nobody in it is listed if it moves, so there can be moves when no people move.
- Nothing but a comma or a double quote gets a name quoted in a report. The quotes count toward a
  column's width, but not toward any order. A message about a mistake in a file always gives the name
  as it is, in one pair of quotes.
