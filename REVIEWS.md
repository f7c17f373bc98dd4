# Reviews

## 2027-01-08, at 3436743

I built the page, and drove it in Chromium at 1,280 and 375 pixels wide.

- **3,000 random states of the chain,** in free play and the jobs, against a model of my own in exact fractions. The outcome, forces, account, shares, blame, table, height, efficiency, score and record all agreed, and nothing overflowed its box.
- **All 74,088 settings of wheels and friction,** in a copy of the shares' rule, and then the worst of them on the page.
- **By hand-picked steps:** ties, the longest pull, each job done or called impossible, double clicks, four pianos rising at once, starting over in mid-pull, a drag that ends outside its picture, the keyboard, and swipes. The diagram's type measures 12.46 pixels at 375.

### Bug: scrolling from a slider changes her machine, and drops the piano

- **Input.** On a touch screen 375 pixels wide, thread eight wheels in the pulleys' figure and guess, so that the piano is up. Put a finger on the "Wheels threaded" slider, about 50 pixels from its left end, and swipe 150 pixels straight up.
- **Right answer.** The page scrolls, and nothing else changes. The owner called this same loss a fault when the swipe began on a wheel ("Scrolling can rethread the rope", in the ticket of c929f8c). This slider lies just beneath that picture, and is nearly as wide as the screen.
- **What it did.** The page scrolled, and the eight wheels became two. The piano dropped, the account went to 0 J, and the answer gave way to "Will the piano rise?", in the chain as well. The score and the records were kept.
- **Other sliders do it too.** The same swipe took the lever from 3.9 m to 1.7 m, the chain's wheels from eight to two, the gears' friction from 8% to 2%, and the pull from 100% to 12%.

I saw this with Chromium's emulated touch, and not on a real phone. A bare slider on an empty page does the same there.

### For the owner to decide

1. **Should each share be the nearest percentage, or should the shares add up to 100%?** The ticket asks for each one "rounded to a whole percentage". README.md makes them add up, so in a third of the settings (24,606), a student who checks by dividing gets a different number from the page, which gives no hint why. Friction here is per mesh, wheel and pivot.

   | Setting | Amount | Exact | Shown |
   |-|-|-|-|
   | Five wheels, 10%, 5%, 3% | Lever, 10.8 J of 556.2 J | 1.94% | 1% |
   | Five wheels, 15%, 20%, 0% | Gears, 216 J of 936 J | 23.08% | 24% |
   | One wheel, 14%, 1%, 1% | Pulleys and lever, both printed as 3.6 J | 0.773% and 0.766% | 1% and 0% |
   | Five wheels, 10%, 5%, 0% | Delivered, with an efficiency of ≈66.7% | 66.67% | 66% |
   | "Rusty wheels", two wheels | Pulleys, 146.9 J of 534.6 J | 27.47% | 28% |

   The last is what she sees on choosing that job from a fresh page.

2. **Should the pull's slider read 0% while the piano is just off the floor?** Lift the chain's piano with the whole hand, rewind to 0%, and drag the hand two pixels down. The slider still says 0%, and the Home key does nothing, but the account has 2.3 J and its shares. The piano is 1 mm up, so the ticket's rule holds, though its case 2 says that there are no percentages with the slider at 0%.

## 2027-01-08, a second look, at 971e86c

The code is the same as above, so that review's bug and questions still stand. I built the page, and tried in Chromium what that review hadn't.

- **Aiming at the gears:** which gear a press takes where two overlap, and whether the tooth counts can be seen in all 1,680 settings. They can, except that after a lift the hand covers one in 20 of the settings.
- **Touch:** stopping a scroll that's still coasting, swiping again while it coasts, and pinching.
- **700 random steps,** most of them drags of a hand, in all four machines' figures and the jobs, with other pulls still playing. After each one, every account added up, and agreed with its picture's forces and distances. Nothing panicked.
- **The browser:** the foot's links and Back, leaving and coming back, a reload, reduced motion, dark mode, and widths of 320, 768 and 900 pixels. The chain's controls hold still when they reset the figures above them. I found no fault in these.

The touch in what follows is Chromium's emulated touch, at 375 pixels wide, and not a real phone's.

### Bug: touching the screen to stop a scroll rethreads the rope

- **Input.** Thread eight wheels and guess, so that the piano is up. Scroll back a little, and flick the page upward from its margin. While it's still coasting, stop it with a finger that lands on the third wheel, and lift the finger without moving it.
- **Right answer.** The page stops, and nothing else changes. That touch is a part of scrolling, and the owner called it a fault that "Scrolling can rethread the rope" (the ticket of c929f8c). The browser doesn't count it as a tap: it sends no click, and the same touch on "It will rise" makes no guess.
- **What it did.** The eight wheels became three, in five tries of six. The piano dropped, the account went from 360 J to 0 J, and the answer gave way to "Will the piano rise?", in the chain as well. The score was kept.
- **Gears do it too.** The same touch on a spare gear picked it for a swap.

### Bug: the page outlines one gear, and swaps another

- **Input.** On a fresh page 1,280 pixels wide, put the mouse on the drum's gear of 36 teeth, 58 pixels to the left of its axle. That's about 25 pixels inside its rim. Click there. Or drag the spare 40 from the rack, and drop it there.
- **Right answer.** The 36 is drawn in front there, and it's the gear that the page outlines in orange under the mouse. So the click picks the 36, and the drop mounts 20, 30, 15, 40, with a ratio of 4.
- **What it did.** The click picked the 30, which is behind it. The drop replaced the 30, and mounted 20, 40, 15, 36, with a ratio of 24/5.
- **How much of the gear.** About an eighth of the 36's face does this. With gears 10, 36, 12, 40, about a fifth of the 40's face picks the 36. A comment in the code says that the smaller gear is meant to win, but the outline tells her otherwise.

### For the owner to decide

3. **Should a pinch that starts on the pivot or a gear zoom the page?** A pinch on the wall or the wheels zooms. But if her first finger lands on a gear or near the pivot, the page doesn't zoom, and that finger drags it. With the piano up, a pinch across the middle gears turned 10, 30, 15, 36 into 15, 30, 10, 36, and one by the pivot took the lever from 3.9 m to 3.2 m. Each dropped the piano and cleared her answer. The owner asked that a swipe from these should drag them, but said nothing of two fingers, and the tooth counts are small enough on a phone to invite a pinch.
