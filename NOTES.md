# Notes

## Rules that must always hold
1. No sample goes missing from my chart. Each one of a shown series in the visible time span is inside the vertical range or reported as overflow, even while the range is moving.
2. An axis that I set by hand is never moved by new data, by the clock, or by going on or off the clock.
3. A series that I hid has no effect on the scaling.
4. A range never has zero height or width.
5. The vertical range makes room for new data promptly, as far as the floor and the ceiling allow. One that's too tall shrinks after a quiet spell, however seldom samples come, and no sooner unless I ask.
6. Of any eleven samples in a row that one series has in view, at most two are left out of the scaling as spikes.
7. Unless I've steered the vertical axis, no frame goes below the floor or above the ceiling. Rule 4 comes first if they leave no height at all.
8. Once a following view has reached the live edge, every frame ends exactly there until I steer time or take it off the clock, whatever samples come.
9. While I'm studying the chart, the unseen count is of just those samples of shown series that the view hasn't reached since they arrived, so one that it has reached never counts again. That holds however often I forget, and in whatever order I load history.
10. I never lose a sample that I'm keeping, however often I forget and in whatever order I load history. Forgetting old samples never takes one from a view that I'm holding or from the live window, even while time is inspecting, and never changes which series are stale, or since when.
11. While time is following, a chart that I keep forgetting old samples from stays within a few times the memory that its kept samples need, whether or not it's drawn. So forgetting gives back the memory that a pause took. On the clock all this takes readings, since samples beyond the live edge are kept.
12. Adding the package to my project, as the README says, succeeds, and so does adding a library that's built on it. All that the README calls proved is then proved there too, with the ordinary commands, on a machine that has never proved it.

## Other rules

### Time
- Off the clock, a sample that's dated far in the future takes the view with it until `forget_after` drops it.
- Off the clock, catching up with a busy stream after a gap can take longer than `ease`. With no shown samples at all, time stays where it was heading, even if the clock took it there.
- If time was held or the chart was off the clock at any point since the last frame, the clock's advance is eased, even though no frame saw the break.
- Changing the window eases only the left edge of a view that has reached the live edge.

### The placeholder
- Before any data, the view is the window that ends in 1970. That's a placeholder, like the vertical range of 0 to 1, and so is what a pan, a zoom, a hold or the clock makes of either. The first data that an axis follows replaces it with no easing. For time, that's any shown sample, even one outside the live window.
- `min_height` doesn't apply to the placeholder, even one that's cut. If the limits leave none of 0 to 1, it keeps its height of 1 and starts at the nearer limit, as far as the other allows. So a floor of 5 gives 5 to 6, and a ceiling of 0 gives -1 to 0.

### Ranges and scaling
- Both ends of a range are inside it.
- A range is at least a trillionth as tall as its edges are large, even if it's set by hand, and at least a microsecond wide. Zooming in stops there, and data that's flatter than that is drawn across the middle. Only a floor and a ceiling that are closer than that make a thinner range.
- Between a floor and a ceiling that are equal, the range is the thinnest one that has that value. It passes one limit by a trillionth of it, or by 1e-300 at 0. The same goes for a floor at the largest float, or a ceiling at the lowest.
- The vertical range still scales while only time is held. It fits the samples in the held span, with the usual quiet spell, so data that arrives outside that span never moves it.
- Hiding a series refits the vertical range at once, with no quiet spell, even if the series has nothing in view. So does handing that axis back to the data.
- An expansion moves only the edge that was crossed.
- A flat line gets the margin as a share of its value on each side, or 1 if it's at 0, unless `min_height` is set. Data that's all beyond one limit is a flat line at that limit.

### Spikes
- Two far samples in a row on the same side, or with one sample between them, aren't lone. So a real jump is overflow until the next sample confirms it.
- Only far samples that are in view make a pattern. So when the first of three scrolls out of view, the other two are spikes again.
- Spikes are judged against all the shown series together.
- A spike takes no room even if it's beyond a limit, so it doesn't take the range to that limit.

### Gestures
- Gestures aren't eased, and start from what the last frame showed. A reading moves nothing until the next frame, so a gesture or `line` after it still goes by the last frame.
- Panning back to the newest sample doesn't start time following again, and `follow` does nothing to a view that's already following.

### Unseen samples and stale series
- A late sample to the left of the view is seen at the next frame, and a gesture sees nothing until a frame shows where it went.
- While time is inspecting, the unseen count includes what arrived while it was still following, whichever gesture stopped it.
- The right edge reaches a hidden series' samples too. Those that it hasn't reached count once the series is shown.
- The stale list is in the order of the names' bytes, so "B" comes before "a".

### Storing and forgetting
- Samples with the same time are all kept, in the order that they came.
- Forgetting goes by the clock as it is. So a rewind doesn't bring back what was forgotten, and a series with nothing left that early isn't listed as stale.
- If a gesture has moved time since the last frame, `forget_before` goes by where it left the view, as `line` does. Before any frame or gesture, the view is the placeholder.
