# Reviews

## 2027-01-08, of 20f0841

Two bugs, both on touch screens. None was found in the rules, the pay or the second try. Everything here was seen in the built page in Chromium, with its phone and touch emulation, and not on a real phone.

### Bugs

**1. On a short, narrow screen, the ride has no map, and Pause is off the screen.**

- Input: a window of 360 by 512, which is about what a 360 by 640 phone has left inside its browser's bars. Start any ride. For the longest lines, take Saturday's order and hold Space until an egg breaks.
- Right answer: the gauges, the terms, the coach, the map and the buttons are all on the screen and clear of each other, as they are at 360 by 521. README.md says that the terms stay in sight, the brief needs the limit marked, and Pause is a phone's only way to start again or leave a ride.
- What it did: the controls are laid out 402 pixels wide, and the page can't be scrolled to them. Only 2 pixels of Pause are on the screen. The map is 0 pixels wide, and the meters and the countdown spill over the scene. The pedal, the coach's line and "Limit 3.0 G" are cut off, and the sound's button covers part of the coach's line.
- It's like that at each width tried from 320 to 390, at heights of 454 and 512. At 320 by 454, Pause, the limit's mark and the bell's time in the terms are wholly off the screen. At 412 and 480 wide, the two buttons still overlap the coach, and at 480 by 320 the pads hang off the bottom.

**2. A tap on Pause is lost if she lets go of the pedal during it.**

- Input: at 390 by 664, hold the pedal with one finger. Put a second finger on Pause, lift the first, and then lift the second.
- Right answer: the ride pauses, as it does if the first finger stays down. Letting go of the pedal is a natural part of stopping, and the second try's button is tested to take this very tap.
- What it did: nothing. The ride and its clock go on. The sound's button loses the same tap.
- Two more taps are lost: one on Pause while another finger rests on the scenery, and one on "Ride on" while the finger that was pedaling is still down.

### For the owner to decide

1. **Should a second try give extra churning?** The jar isn't put back, so the stretch churns twice, and breaking an egg can pay. On week 1's Friday, holding Space and → down the middle brings whipped cream, and earns nothing. With one press of B, 2 s after the second egg breaks, it brings 116 g in 33 s, and earns £8.30. Five of ten timings filled the order. README.md says that holding the same keys down one track fills only Mondays, and its test never presses B. Week 4's Friday can be filled that way too, down the bottom track, though that was seen only in the rules and not in the page.
2. **Should the trace say where the cream really changed?** On Oak Hollow, hold ↓ and Space. The cream whips at 102 m, just after the third egg breaks. Press B then. The stall says "Whipped cream from 87 m". README.md allows that, and the ticket speaks only of surfaces and jolts.
3. **Should a player be told that the saved book can't be read?** With the saved text cut short, the book opens with no stamps and no notice, and the next order replaces it. The old text is kept under "book.unread", which the page never offers. Only damage from outside brought this on. Storage that's full or blocked does get a notice.

### What else was tried

- The ticket's cases 1, 6 and 8, case 2's delivery, and an offer that waits through a pause and then runs out.
- B with Caps Lock, Shift and Ctrl, on Dvorak, and in four other alphabets. Escape again and again. The button by a second finger, and a pad during the wash.
- Forty random rides on the three roads, with pauses and double presses of B. None had a second offer, won back time, turned the cream back, broke an egg with the needle under the limit, or had a trace that disagreed with its eggs.
- Steady riding on every order but the Mondays, with 90 timings of each lean and 60 of the first steer. Without B, none was filled.
- An order's ride on 84 sizes of window, and a reload after a stamp. Two tabs at once weren't tried again.

## 2027-01-08, a second look, of 4738649

The code is the same as above, so those two bugs and three questions still stand. This review looked where that one didn't, and found one small bug, in the stall's layout. None was found in the rules, the pay or the saved book. It's all from the built page in Chromium, unless it says otherwise.

### Bug

**3. Turning a tablet at the stall, or widening the window, pushes the buttons and the trace off the screen.**

- Input: at 768 by 954, an upright tablet, hold Space and → down Oak Hollow. At the stall, turn to 1024 by 698.
- Right answer: the screen that she gets by arriving at 1024 by 698. There the picture is 410 pixels high, and both buttons and the whole trace are in sight. The brief has the stall show its results above the trace, and the window's earlier size shouldn't matter.
- What it did: the picture becomes 705 pixels high, nearly half of it empty sky, and stays so. Only 9 pixels of the buttons show, and none of the trace. Scrolling reaches them, and nothing is lost.
- Widening a half-screen window from 768 by 730 to 1536 by 730 makes the picture 822 pixels high, and hides the slates too. Turning a phone from 390 by 664 is fine.

### For the owner to decide

4. **Should the stall ignore a tap that was meant for a pad?** On most of the upright phones tried, its buttons appear where the pads were, and work while it's still fading in. At 390 by 664, ride Oak Hollow by the pedal, and tap the lower Steer pad's place 0.2 s after she arrives. That presses "Ride again", so the stall lasts under 0.3 s, and its receipt and trace can't be got back. The pedal's lower third is "Choose a road". The record is still saved, and a finger that was down before she arrived presses nothing.
5. **Should the gauges show in a high-contrast theme?** With forced colors, the jolt's bar, its needle, the limit's mark, the jar's four bars and the legend's swatches all vanish, and the wanted range is a frame around nothing. The words remain, such as "Jolt 1.5 G" and "Limit 3.0 G". The brief asks for a marked limit, but names no such theme.
6. **Should the coach tell her to spare eggs that the order doesn't need?** On week 1's Friday, which says "No eggs needed" and has the earliest bell, hold Space and →. For 6 s the coach says "Too hard! Lean back ← over big bumps to spare the eggs", and leaning back is slow going. README.md allows that.

### What else was tried

- All 24 orders, filled by keys from an empty book, one of them on a later attempt. Each week opened at its fourth stamp, the takings added up to £162.35, and the celebration came with the last stamp and survived a reload.
- Two tabs that each filled an order, a worse ride after a stamp, storage cleared in mid-ride, leaving the page and coming back, and ten minutes standing in the road.
- The ticket's cases 3 and 7 on other rides: an offer that ends at 3 s, and breaks too far apart for a second try to save the order.
- Sound, measured but not heard, over a whole ride in real time. It didn't clip, and played nothing while it was off. The clock kept real time, even with the processor slowed six times.
- The keys after a click on the scenery, the sound's button, Pause and the second try's button. Double taps between screens, and dark mode.
- Every screen on 17 sizes of window. "Whipped cream" spills a little from its gauge at 320 wide. With the browser's text at 150%, so does "Limit 3.0 G" on wide screens, and the stall can scroll sideways.
- In the rules alone, 1,260 stops with a lump in the jar, on all 21 roads, holding a lean or rocking. The lump always died away, and broke no egg.

Still not tried: a real phone or tablet, a screen reader, or another browser.
