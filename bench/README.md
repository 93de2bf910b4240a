# Measurements

## Time and runs
main.stet, in this folder, measures the package's own work, on records with pins and groups and a test with one assumption.

| Fields | Time to make an arrangement | Test runs to find and explain a failure | Time for that |
|-:|-:|-:|-:|
| 20 | 1 µs | 15 to 19 | under 0.1 ms |
| 1,000 | 25 µs | 20 to 42 | 10 ms |
| 10,000 | 0.3 ms | 23 to 59 | 2 s |

With a known size, a search for one order takes about 40 runs among 400 fields, and 50 among 5,000.

## How often a survey's list is right
A survey tests its guesses against each other, so it names several assumptions better than a search does. test/drawn_surveys.stet draws tests with two to four, of all five kinds, on records of mixed sizes with one field in eight pinned. Every survey there is complete. "Other words for the same" is a list that no sampled arrangement tells from the drawn one, such as two offsets for an offset and a distance.

| Fields | Tests | Exactly right | Other words for the same | Wrong | Average runs |
|-:|-:|-:|-:|-:|-:|
| 12 | 500 | 353 (71%) | 134 | 13 | 282 |
| 60 | 500 | 468 (94%) | 31 | 1 | 337 |
| 400 | 50 | 49 (98%) | 1 | 0 | 509 |
