# Reviews

## 2027-01-08, of e3bc81c

Two bugs, both about waiting. I found no bad layout, lost sale or panic. Times are from the built server on 4 cores.

### Bugs

**1. While a class's large projects are searched, a student with small ones waits minutes, and loses her turn.**
- Input:
  - Staff publish 2,000 remnants of `1000x1000 plain 20x20@250,250 20x20@500,500 20x20@750,750`.
  - Ann has three projects of `top:300x200:grain`. Bo has one, and is signed in.
  - 30 other students each have three quilts of 100 `free` pieces, one of each size from 91x91 to 100x100.
  - The 30 sign in, on one connection each. Half a second later Ann signs in and sends `HOLD 3`. Ten seconds after that, Bo sends `HOLD 3`.
- Right answer: Ann gets `OK 1` within a few seconds. Alone, her sign-in and `HOLD` take 0.07 s, and she's one of 31 who share the machine. README.md says that a student's long search holds up their own requests, "while others are still served".
- What happened: Bo got `OK 1` at once. Ann got `OK 2`, after 90 s in one run and 114 s in another.
- With 8 quilters she waited 3 s. With 30 who had random pieces of 50 to 140 mm, on remnants of random sizes, she waited 33 s at 3 flaws a remnant and 75 s at 10.
- It also happens to a student who is already connected. Beside 41 quilters, an offer came 113 s after its `PUBLISH`, which followed 300 others with 50 flaws each.

**2. When a sale ends a hold during a search, the holder can hear late.** This is minor, since the holder is the buyer.
- Input: 1,999 remnants are `1000x1000 plain` with 50 flaws, as in `start_a_long_search` in test/full_size.py. Ann holds number 2000, has just one such quilt, and is signed in on 10 connections. While they search, staff send `SELL 2000 ann`.
- Right answer: each connection hears `SOLD 2000` within 2 s. NOTES.md says that a connected student hears that soon "that their hold has begun or ended, even during a long search". If that's only meant of `HELD` and `RELEASED`, it should say so.
- What happened: the last one heard after 6.7 s.

### Known gaps, for the owner to decide
I tried each of these, and it works as README.md or NOTES.md says.
- **A student can't interrupt their own search.** With one quilt on the stock of bug 2, `UNSUBSCRIBE` of that quilt took 92 s. `HOLD` and `RELEASE` wait in the same way, and a new connection starts the search again.
- **A piece may lie along a flaw that ended exactly at a cut.** After `PUBLISH w 100x600 plain 100x10@0,490` and `SELLPART 1 500`, a 100x100 piece is laid at 0,0. Before the cut, that place counted as touching the flaw.
- **A part sale ends the line, however little is sold.** Ann held a remnant, and Bo was next. She bought 1 mm and was first to hold the rest, so she got a new 48 hours and he was second again. Only staff can allow that, but nothing warns them.
- **A plain fit can be missed.** Four pieces of `300x200:free` fit around the center of `500x500 plain`, and get no offer.
- **A repeated `PUBLISH` is safe only until the remnant is sold.** If another till sells it before the repeat, the same cloth goes on sale again.

### What else I tried
- 3 tills and 5 students on 2 connections each, making random requests with 1-second holds, through 30 kills and 10 stops. I checked a million layouts, 250 rests, the order of news, each hold's TIME, that nothing was sold twice, and that every sale was heard.
- The edges of sizes, numbers and flaws, tabs, other alphabets, lines of 8,192 and 8,193 bytes, and a `SELLPART` cut off by a hang-up.
- Classes of 300 to 3,000 with small projects, and strangers who fill the server with half a line each.
- A disk that refuses writes during a part sale and a lapse. A data folder that's reached by a link, replaced while in use or opened by a second server.
- A data file that's damaged, missing or cut short. The server refuses to start, unless the file was cut short after a kill. Then it takes that for a torn write, logs it, and starts without the later changes.
