# Notes

## Open questions about the spec
- **What is "a single transfer"?** It's taken to be one move, of one patient, that by itself frees a place for someone who is waiting. Chains and swaps are never made. Several unrelated transfers may be under way at once.
- **Whose limit is "the set limit"?** It's one number for the plan, and it counts the moves from bed to bed in one patient's stay. The trip to the first bed isn't a move.
- **May a dirty bed be promised?** Yes, or the bed that a transfer frees could go to someone else. It counts as dirty, and not as reserved, until it's clean.
- **What if a bed-hour has several reasons?** Time is kept in minutes, and each minute has one reason, so an hour is split among them.
- **What is a discharge habit?** It's the times of a ward's rounds, and the delays between a round's decision and the patient leaving.

## Rules that must always hold
1. A bed is never promised to two people, and nobody holds two beds.
2. Nobody is put in a bed that hasn't been cleaned since its last patient.
3. Nobody is placed on a ward that can't care for them, or in a room whose restrictions they or their roommates would break.
4. Nobody is moved more often than the limit, and every move frees a place for someone who is waiting.
5. Occupied, reserved, dirty, closed and free beds always add up to the total.
6. Every unused minute of every bed has exactly one reason, and so does every minute of every wait. The reason is true.
7. Nobody waits for a bed while one that suits them is free.
