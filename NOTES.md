# Notes

## Open questions about the spec
- **Should a stop be refused if the loop would freeze just after its restart?** Water that has cooled almost to 0 °C goes on cooling until the pump has flushed it out. The spec only refuses ice before the restart, so such a stop is accepted, with a warning.
- **Does each operator get a plant?** The spec speaks of one village, so all connections share one, and anyone may give any command.
- **May the estimate know the coming weather?** Here it does, so it's exact, where a real one would need a margin.

## What must always hold
1. The liters entering a loop always equal those drawn, leaked and returned.
2. A pump stop is refused if the loop is predicted to freeze before the stated restart.
3. If the plant accepts my stop, the loop has no ice up to and including its restart, whatever anyone commands meanwhile.
4. A frozen stretch blocks its whole loop until it thaws.
5. The time left that a poll shows is when ice really forms if circulation stops, and it forms where the poll said.
6. A refused command changes nothing.
