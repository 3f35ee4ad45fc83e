# Notes

## Open questions about the spec
The spec is a short brief, so these are decisions that the fund should compare with its plan document.

- **Does the waiting period apply to a worker who is reinstated?** Here it doesn't. Only a worker who qualifies as new waits.
- **Do a new worker's hours expire before they qualify?** Here they don't. Many funds count only the last few months.
- **Is a pay period divided by calendar days or by working days?** Here it's calendar days, since a report doesn't say which days were worked.
- **May a late report or a correction take away a month that was already covered?** Here it may, since the result has to be the same as if it had come on time. Even added hours can do that, by starting coverage a month sooner and so using up the savings sooner. Every such month is listed for the fund to act on.

## Rules that must always hold
1. Every hour reported for me is spent, saved or forfeited. None vanishes, and none is counted twice.
2. My saved hours never go below zero or above the cap.
3. If my employer reports late, I end up with the same coverage as if the report had been on time.
4. I pay for a month only if I'm covered in it, and I never lose coverage while I have the hours to pay for it.
5. I forfeit hours only above the cap, or when my time to be reinstated runs out.
6. If I work the hours that I'm told I need, I'm covered.
7. When I qualify, I wait exactly the waiting period, and then I'm covered.
