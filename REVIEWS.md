# Reviews

## 2027-01-09, of deab93f
I called the package from a new project that had added it with `stet add`. Options are the defaults unless they're given.

**Tried, with nothing wrong:** the ticket's eight cases; equal limits, and data that's all at or beyond one; 20,000 series; a million samples of history loaded newest page first (3 s). Also 40,000 random sessions of 400 calls, half with extreme floats and windows. None panicked, settled frames stayed the same, markers counted just the samples outside the range, and limits never affected time. The half with ordinary numbers also kept `min_height`, and gave matching frames with the values mirrored, the times moved to before 1970, or limits too far away to matter.

### Bugs
**1. The README's drawing loop takes minutes where seconds would do, if the chart holds many samples.**
- Input: a window of 10 s, and an hour's recording of two series at 1 kHz, loaded with `add_all`. Replay it with the README's loop: every 16 ms, `set_clock(now)`, `forget_before(now - 10m)` and `frame(16ms)`.
- Right: about 17 s of work, which is what it takes if `forget_before` is called at every 60th frame, with the same range tops and line lengths. The same samples are dropped either way, and the README says to call it "every time".
- Seen: 518 s. Live charts pay too. With four 1 kHz series and ten minutes kept, forgetting as each sample arrives takes 9 s of work for 10 s of data, against 0.3 s without it. With 29 million samples stored, each call takes 15 ms or more, which is a whole frame.

**2. The range never shrinks if the view empties between samples and the window is shorter than the quiet spell.**
- Input: a window of 2 s, on the clock, with a reading and a frame every 100 ms. Add 0 at 0 s and 1000 at 1 s, and then 5 every five seconds.
- Right: the range shrinks to 4.5 to 5.5 within seconds. The README says that it "shrinks once the data has needed less than this share of it for this long", and the data needs a thousandth of it. With a window of 4 s, it shrinks at 8.1 s.
- Seen: still -100 to 1100 after an hour. The same happens with the default window, a quiet spell of 2 minutes and a sample every 90 s.

### For the owner to decide
The README or NOTES.md allows each of these. I saw each, and each could hurt a user.
1. **A clock that steps back freezes the chart with no warning.** In the README's loop, set the computer's clock back an hour. Ten minutes later the view hasn't moved, shows none of the new samples, is settled and lists nothing as stale.
2. **A feed that's dated ahead of the clock is invisible.** With every sample an hour ahead, the chart is empty, with no marker, unseen count or stale entry. Off the clock, a single sample far in the future takes the view away from all the rest.
3. **Forgetting can blank a short window off the clock.** With a window of 50 ms, a sample each millisecond, frames of 16 ms and `forget_before(newest - 50ms)` before each, 593 of 600 frames had no sample in view. The view trails by 73 ms, so it counts as left behind. Without forgetting, or with a window of 100 ms, none was blank.
4. **A steady climb puts off shrinking.** With a counter that rises by 1 a second and a `margin` of 0.01, the data needed under half of the range for 183 s, and as little as a fifth. With a window of 5 s and the default margin, it was 23 s. The README's table of options promises a shrink after 3 s, but its proved rules keep the room for a whole quiet spell after each expansion. Which should win?
5. **Series that come and go pile up.** After 5,000 names with one sample each, and forgetting all along, each frame lists 4,999 as stale. Only `remove` frees them, though rule 11 says that the chart doesn't keep growing.
6. **An old spike flattens the chart as a dead feed scrolls out.** With `spikes: :overflow`, samples of 40, 50, 40, 50, 40, 50, 900 and 40 give 39 to 51. With no new data, the range goes to 39 to 986.1 once the clock leaves fewer than five in view.
