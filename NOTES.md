# Notes

## Open questions
- **Does the vertical range still scale while only time is held?** Taken as yes, since each axis has its own mode. It fits the samples in the held span, so data that arrives outside that span never moves it.
- **Does hiding a series wait for the quiet spell?** The spec says both that the range shrinks only after one and that hidden series have no effect. Taken as no: a legend click refits at once.
- **Does the chart follow the data or the clock?** Taken as the data: the right edge is the newest shown sample. So the chart stops when the stream does, and a sample that's dated far in the future takes the view with it.

## Rules that must always hold
1. No sample goes missing from my chart. Each one of a shown series in the visible time span is inside the vertical range or reported as overflow, even while the range is moving.
2. New data never moves an axis that I set by hand.
3. A series that I hid has no effect on the scaling.
4. A range never has zero height or width.
5. The vertical range makes room for new data promptly, and only gives room up after a quiet spell.
6. The count of unseen samples tells me how many have arrived beyond the part that I'm studying.
