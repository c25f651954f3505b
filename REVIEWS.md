# Reviews

## 2027-01-09, of deab93f
I called the package from a new project that had added it with `stet add`. Options are the defaults unless they're given.

**Tried, with nothing wrong:** the ticket's eight cases; equal limits, and data that's all at or beyond one; 20,000 series; a million samples of history loaded newest page first (3 s). Also 40,000 random sessions of 400 calls, half with extreme floats and windows. None panicked, settled frames stayed the same, markers counted just the samples outside the range, and limits never affected time. The half with ordinary numbers also kept `min_height`, and gave matching frames with the values mirrored, the times moved to before 1970, or limits too far away to matter.

### Bugs
**1. The README's drawing loop takes minutes where seconds would do, if the chart holds many samples.**
- Input: a window of 10 s, and an hour's recording of two series at 1 kHz, loaded with `add_all`. Replay it with the README's loop: every 16 ms, `set_clock(now)`, `forget_before(now - 10m)` and `frame(16ms)`.
- Right: about 17 s of work, which is what it takes if `forget_before` is called at every 60th frame, with the same range tops and line lengths. The same samples are dropped either way, and the README says to call it "every time".
- Seen: 518 s. Live charts pay too. With four 1 kHz series and ten minutes kept, forgetting as each sample arrives takes 9 s of work for 10 s of data, against 0.3 s without it. With 29 million samples stored, each call takes 15 ms or more, which is a whole frame.

**2. The range never shrinks if the view empties between samples and the window is shorter than the quiet spell.**
- Input: a window of 2 s, on the clock, with a reading and a frame every 100 ms. Add 0 at 0 s and 1000 at 1 s, and then 5 every five seconds.
- Right: the range shrinks to 4.5 to 5.5 within seconds. The README says that it "shrinks once the data has needed less than this share of it for this long", and the data needs a thousandth of it. With a window of 4 s, it shrinks at 8.1 s.
- Seen: still -100 to 1100 after an hour. The same happens with the default window, a quiet spell of 2 minutes and a sample every 90 s.

### For the owner to decide
The README or NOTES.md allows each of these. I saw each, and each could hurt a user.
1. **A clock that steps back freezes the chart with no warning.** In the README's loop, set the computer's clock back an hour. Ten minutes later the view hasn't moved, shows none of the new samples, is settled and lists nothing as stale.
2. **A feed that's dated ahead of the clock is invisible.** With every sample an hour ahead, the chart is empty, with no marker, unseen count or stale entry. Off the clock, a single sample far in the future takes the view away from all the rest.
3. **Forgetting can blank a short window off the clock.** With a window of 50 ms, a sample each millisecond, frames of 16 ms and `forget_before(newest - 50ms)` before each, 593 of 600 frames had no sample in view. The view trails by 73 ms, so it counts as left behind. Without forgetting, or with a window of 100 ms, none was blank.
4. **A steady climb puts off shrinking.** With a counter that rises by 1 a second and a `margin` of 0.01, the data needed under half of the range for 183 s, and as little as a fifth. With a window of 5 s and the default margin, it was 23 s. The README's table of options promises a shrink after 3 s, but its proved rules keep the room for a whole quiet spell after each expansion. Which should win?
5. **Series that come and go pile up.** After 5,000 names with one sample each, and forgetting all along, each frame lists 4,999 as stale. Only `remove` frees them, though rule 11 says that the chart doesn't keep growing.
6. **An old spike flattens the chart as a dead feed scrolls out.** With `spikes: :overflow`, samples of 40, 50, 40, 50, 40, 50, 900 and 40 give 39 to 51. With no new data, the range goes to 39 to 986.1 once the clock leaves fewer than five in view.

## 2027-01-09, second review, of 6831c5b
The code hasn't changed since the review above, so its two bugs stand. I called the package from new projects, and looked at memory, at other orders of loading and at other kinds of caller. Options are the defaults unless they're given.

**Tried, with nothing wrong:** small programs that edit, copy or prove things about `Options`, against the package from before the floor and ceiling and from after (only a printed `Options` differs, by the two new fields); 1,500 random live streams of two minutes, on and off the clock and with and without limits, in which no shrink was over two quiet spells late and no view trailed by over a third of `ease`; handing both axes back on the clock with frames of 1 to 100 ms; 10,000 pans each way, and 200 zooms out and back; a million samples at one time; toggling a series of ten million; the README's frame times; and the demo.

### Bugs
**1. A chart that isn't drawn grows to 16 times its size, though it keeps forgetting.**
- Input: four series at 10 Hz, with time following, `set_clock(now)` every second and `forget_before(now - 24h)` every hour. Take no frames, as in a hidden tab.
- Right: memory levels off after the first day. With a frame each minute, it peaks at 62 MB. Rule 11 says that the chart doesn't keep growing "whether or not it's drawn", and the README says that forgetting "frees memory even if you take no frames".
- Seen: 177 MB after 2 days, 496 MB after 8 and 988 MB after 17, and only then does it level off. That's more than the 930 MB of a drawn chart that never forgets in those 17 days. Four 1 kHz series with ten minutes kept reach 681 MB in 170 minutes, against 42 MB if they're drawn. `line` has only the ten minutes in both, so counting samples doesn't show it.

**2. Loading history a page at a time, newest first, takes minutes.**
- Input: an hour of one 1 kHz series, given to `add_all` in pages of 1,000. Each page is in order, and is older than the one before.
- Right: a second or so. The README says that samples may come in any order, and to "use `add_all` for a lot of older history". The same pages take 0.05 s oldest first, and 0.4 s as one batch.
- Seen: 146 s. A million samples take 0.8 s in pages of 10,000, 7 s in pages of 1,000 and 74 s in pages of 100.

**3. A library that's built on this package is reported as not proved when it's added.**
- Input: make a library with `stet new wrap package`, and add this package to it. Give it one `pub fn` that makes a `Viewport()` and returns `frame(1s).values.high`, for which `stet prove` passes. In a new project, add this package, and then run `stet add ../wrap mine/wrap`.
- Right: it passes, as adding this package does. Rules 8 and 9 promise a user's project a clean install and its proofs.
- Seen: it exits with 3 and "NOT READY". It gives `unproved` errors at lines 75, 193, 194 and 206 of this package's src/series.stet, and says "Its author needs to fix it". The library is installed anyway, and `stet release` then passes. I couldn't tell whether the fault is the package's or the toolchain's.

### For the owner to decide
The README or NOTES.md allows each of these, or doesn't say. I saw each, and each could hurt a user.
1. **Removing dead series brings the jitter back.** Each `remove` refits at once, even if the series has nothing in view. In ten minutes of a wavy line with a window of 10 s, the range changed 7 times, but 204 times when one long-dead series was removed each second. Yet `remove` is the only answer to the series that pile up in the review above.
2. **The memory that a pause took isn't given back.** Hold time for two hours with four 1 kHz series, then follow, and forget all but a minute. The process stays at 433 MB, for 4 MB of samples.
3. **A line can cross the view off the chart, with no marker.** One series is 1000 at 0 s and at 60 s, and another is 0 or 1 each second. With time set to 20 s to 30 s, the range is -0.1 to 1.1 with no overflow, so the first series seems to have no data there.
4. **A healthy feed that's slow to arrive is always stale.** With a `delay` of 30 s and a sample each second that arrives 20 s late, the line reaches the right edge, but the series is listed as stale. The caller has to know to raise `stale_limit` too.
5. **Samples that are sent twice turn a spike into data.** With `spikes: :overflow`, a minute of 40 to 50 with one 900 gives 39 to 51. Add that minute again, as after a reconnect, and it's 39 to 986.1.
6. **Samples that were never on screen can count as seen.** Pan two screens into the future, let 49 samples arrive to the left of the view, take a frame and pan back. All 49 are now beyond the right edge, and `unseen` is 0.
