# Notes

## Open questions
SPEC.md is silent on these. Each has the answer that the package gives today.

- **Which of two matching exceptions wins?** The one with the most parts, which keeps more owners apart.
- **What if no entry matches?** The last part is the ending, as in the Public Suffix List. So an entry of one part, such as `com`, is redundant, and a caller can't ask whether an ending was listed.
- **Does `*.kobe.jp` make `kobe.jp` an ending?** No. A wildcard stands for exactly one part.
- **May a wildcard stand in the middle of an entry?** No. As in the Public Suffix List, it's only the whole first part, and any other use is refused.

## Rules that must always hold
1. An exception beats every other match, and otherwise the ending with the most parts wins.
2. Dropping a redundant entry never changes an answer.
3. Matches fall only on whole parts between dots.
4. Letter case makes no difference.
5. Two owners under a shared ending are never called the same site.
6. A query never allocates, and no host makes it crash or hang.
