# Notes

## Open questions about the spec
- **When is it night?** The spec gives no hours, so the limits apply in every quarter hour for as long as the keeper runs.
- **Does the limit cover noise that isn't the mine's?** A meter can't tell, so all that it hears counts.
- **What do the devices speak?** The spec doesn't say, so they speak JSON over HTTP, as README.md describes.
- **Is it the fewest machines, or the best ratio?** The two can differ. The ratio sets the order, and then each request that the others have made needless is dropped. There's no search for the smallest possible set.

## Rules that must always hold
1. My average is taken over sound energy, so a short loud spell isn't hidden by a long quiet one.
2. A second that my meter missed is never counted as silence.
3. Each reading counts once, in exactly one quarter hour.
4. While I'm heading over my limit, the machines that I can hear are stood down, starting with the most relief per unit of lost production, and none is stood down for nothing.
5. A machine is released only when every household that hears it stays within its limit.
6. A machine that doesn't do as it's asked isn't counted on, and the record says so.
7. The liaison's record has each quarter hour that the keeper watched exactly once, even after a crash.
