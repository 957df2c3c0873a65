# Notes

## Open questions
None.

## Rules that must always hold
1. In every map, each neighborhood is in exactly one ward, and there are as many wards as I asked for.
2. Every ward is in one piece. Touching at a corner never joins two neighborhoods.
3. No ward's population is outside the tolerance, even by a fraction of a person.
4. Every valid map is counted once and has one number. Renaming wards never makes another map.
5. A proposal that breaks a rule is told why, and gets no ranking. One that breaks none is ranked.
6. The counts for pairs and rankings are exact, and are taken over all of the valid maps.
7. A population gives the same answers with its separators as without them, and a misplaced comma is
   never read as a number.
8. From a ward's list of neighborhoods I can tell exactly which ones it has, whatever their names are.
9. No better map is missed. Each is counted, and some row of the table equals or beats it in people
   moved, boundary length and communities split.
10. People moved is the fewest that any pairing gives, and is the same in `better` and `changes`,
    however the proposal's wards are named or ordered.
11. Making the listed moves turns the proposal into exactly the map shown.
12. Neighborhoods that I keep together are never separated in a ward that's listed, or in a map that's
    counted, shown or ranked.
13. A byte-order mark at the start of a line never changes an answer.
14. `count` names exactly the neighborhoods that are in no valid ward.

## Other rules
- The tolerance is measured from an equal share, and a ward exactly at the limit passes.
- A community is any group of neighborhoods that the clerk names, and communities may overlap. One
  counts as split once, however many wards it's spread over.
- A suburb has at most 32 neighborhoods.
- There's no warning or refusal before the memory runs short.
- A map's number depends on the neighborhoods' names and populations, which of them share borders,
  the groups that are kept together, the number of wards and the tolerance. The order of the rows, the
  lengths of the borders and the communities don't affect it. A lower number doesn't mean a better map.
- A valid ward is connected, is within the tolerance and has all of each group or none of it. It's
  listed even if it fits into no map.
- A `together` row may repeat another, or part of one. A group's neighborhoods each count toward the
  limit of 32.
- A proposal is told of a separated group only if no ward has all of it. If one ward has it all and
  another has some too, it's just told which neighborhoods are in more than one ward.
- A ward needs at least one neighborhood, even if the tolerance would allow it no people. A proposal's
  empty ward is reported as empty, and not also as having too few people.
- A suburb with no valid maps isn't an error. Its count is 0. One with too many to count is, and
  gives exit code 2.
- Lines may end in LF, CR LF or CR, even within one file.
- A comment's quoted cell may have line breaks, and a typed comment may have a stray quote. If a quote
  opens on one line that starts with `#` and closes on another, with other text between them, the
  file could mean either, and is refused.
- A byte-order mark that doesn't start a line is part of its cell.
- The quotes that a report puts around a name count toward a column's width, and don't affect any
  order or map's number. A message about a mistake in a file gives the name as it is, in one pair of
  quotes.
- Only a comma or a double quote gets a name quoted. The word "and", a bracket or a character that
  looks like a comma doesn't.
- A border is given once, in either direction. A second row for the same pair is a mistake.
- A proposal that names an unknown neighborhood, lists one twice in a ward or repeats a ward's name
  has a mistake in its file, and isn't judged.
- Populations and lengths go up to a billion, and the tolerance up to 10,000%. It needs its % sign.
- A population's digits may be grouped by commas: one to three digits that don't begin with 0, and
  then groups of exactly three, with no sign. Any other comma in it is a mistake. So is any comma in
  a length or the tolerance, where it could be a decimal point.
- A map's number follows the populations' rule for commas, so `1,6` isn't a map's number.
- A share is shown as 0.0% or 100.0% only if it's exactly that.
- If a suburb has no communities, a proposal isn't ranked by them.
- Of the pairings that move the fewest people, `changes` uses one that moves the fewest neighborhoods.
  If several do, the proposal's first row takes the lowest ward number that it can, as `map` numbers
  them, then its second row, and so on.
- A neighborhood with nobody in it is listed if it moves, so there can be moves when no people move.
- If several maps tie as a row of `better`, or as the nearest valid map, the lowest number is given.
- If a proposal breaks a rule and the number given to `changes` is bad too, the mistake comes first,
  with exit code 2 and no refusal. But a proposal that stops at its refusal gets it without a search,
  so then a whole number isn't checked against the maps.
