# Notes

## Open questions
- **How far can news of a paper travel?** The spec doesn't say, so the service assumes the worst:
  once anyone who has seen a version is unsupervised, every unsupervised pupil may hear of it.
- **Can pupils be supervised overnight?** Assumed not, so a version is used on one day only.

## What must always hold
1. Nobody sits a version after unsupervised time in which they could have heard about it.
2. A pupil who has seen a paper never shares a room with one who has yet to sit it.
3. Extra time is never shortened to make a booking fit.
4. Every enrolled pupil has exactly one sitting for each exam, or is listed as unplaced.
5. Nobody is booked into two places at once, and no room holds more pupils than it has seats.
6. The copies of each version add up to one for every pupil who sits it.
7. Once an exam day has opened, its timetable doesn't change.
