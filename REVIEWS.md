# Reviews

## 2027-01-08, at 3436743

I built the page, and drove it in Chromium at 1,280 and 375 pixels wide.

- **3,000 random states of the chain,** in free play and the jobs, against a model of my own in exact fractions. The outcome, forces, account, shares, blame, table, height, efficiency, score and record all agreed, and nothing overflowed its box.
- **All 74,088 settings of wheels and friction,** in a copy of the shares' rule, and then the worst of them on the page.
- **By hand-picked steps:** ties, the longest pull, each job done or called impossible, double clicks, four pianos rising at once, starting over in mid-pull, a drag that ends outside its picture, the keyboard, and swipes. The diagram's type measures 12.46 pixels at 375.

### Bug: scrolling from a slider changes her machine, and drops the piano

- **Input.** On a touch screen 375 pixels wide, thread eight wheels in the pulleys' figure and guess, so that the piano is up. Put a finger on the "Wheels threaded" slider, about 50 pixels from its left end, and swipe 150 pixels straight up.
- **Right answer.** The page scrolls, and nothing else changes. The owner called this same loss a fault when the swipe began on a wheel ("Scrolling can rethread the rope", in the ticket of c929f8c). This slider lies just beneath that picture, and is nearly as wide as the screen.
- **What it did.** The page scrolled, and the eight wheels became two. The piano dropped, the account went to 0 J, and the answer gave way to "Will the piano rise?", in the chain as well. The score and the records were kept.
- **Other sliders do it too.** The same swipe took the lever from 3.9 m to 1.7 m, the chain's wheels from eight to two, the gears' friction from 8% to 2%, and the pull from 100% to 12%.

I saw this with Chromium's emulated touch, and not on a real phone. A bare slider on an empty page does the same there.

### For the owner to decide

1. **Should each share be the nearest percentage, or should the shares add up to 100%?** The ticket asks for each one "rounded to a whole percentage". README.md makes them add up, so in a third of the settings (24,606), a student who checks by dividing gets a different number from the page, which gives no hint why. Friction here is per mesh, wheel and pivot.

   | Setting | Amount | Exact | Shown |
   |-|-|-|-|
   | Five wheels, 10%, 5%, 3% | Lever, 10.8 J of 556.2 J | 1.94% | 1% |
   | Five wheels, 15%, 20%, 0% | Gears, 216 J of 936 J | 23.08% | 24% |
   | One wheel, 14%, 1%, 1% | Pulleys and lever, both printed as 3.6 J | 0.773% and 0.766% | 1% and 0% |
   | Five wheels, 10%, 5%, 0% | Delivered, with an efficiency of ≈66.7% | 66.67% | 66% |
   | "Rusty wheels", two wheels | Pulleys, 146.9 J of 534.6 J | 27.47% | 28% |

   The last is what she sees on choosing that job from a fresh page.

2. **Should the pull's slider read 0% while the piano is just off the floor?** Lift the chain's piano with the whole hand, rewind to 0%, and drag the hand two pixels down. The slider still says 0%, and the Home key does nothing, but the account has 2.3 J and its shares. The piano is 1 mm up, so the ticket's rule holds, though its case 2 says that there are no percentages with the slider at 0%.
