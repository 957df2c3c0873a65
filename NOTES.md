# Notes

## Open questions
- **What is the tolerance measured from?** Here each ward may be that percentage above or below an
  equal share of the population, and a ward exactly at the limit passes. Some laws limit the gap
  between the largest and the smallest ward instead, which would allow other maps.
- **What is a community?** SPEC.md ranks by communities split, but doesn't list them among the
  inputs. Here the clerk may name any groups of neighborhoods, which may overlap. A community counts
  as split once, however many wards it's spread over.
- **How many is "about twenty-five"?** Up to 32 neighborhoods are accepted.

## Rules that must always hold
1. In every map, each neighborhood is in exactly one ward, and there are as many wards as I asked for.
2. Every ward is in one piece. Touching at a corner never joins two neighborhoods.
3. No ward's population is outside the tolerance, even by a fraction of a person.
4. Every valid map is counted once and has one number. Renaming wards never makes another map.
5. A proposal that breaks a rule is told why, and gets no ranking. One that breaks none is ranked.
6. The counts for pairs and rankings are exact, and are taken over all of the valid maps.
