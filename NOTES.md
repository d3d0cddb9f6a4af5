# Notes

## Open questions
- The spec doesn't say how few examples are too few, what makes one clean, how close "about equally" is, or how she marks repetitions.

## Rules that must always hold
1. A stroke is listed at the time I played it. Nothing moves it toward a grid or toward my marks.
2. My names come back exactly as I wrote them.
3. A stroke that matches two types about equally is marked uncertain, and is never counted as either.
4. If any type has too few clean examples, I'm told which and why, and nothing is labeled.
5. A stroke that's still ringing doesn't hide the next one, lend it its name, or get listed twice.
6. The summary counts each stroke of a repetition once, and invents none.
7. My recordings are never changed.
