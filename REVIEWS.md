# Reviews

## 2027-01-08, of 063072b

A second review of the same code, which looked where the one below didn't. Two more bugs, both about a student with several connections.

### Bugs

**1. A connection that's told `HELD` may never hear that the remnant was sold.**
- Input:
  - Staff publish 200 remnants of `1000x1000 plain 20x20@250,250 20x20@500,500 20x20@750,750`, and then `wide 2000x1000 plain`, which is 201.
  - On her laptop, Ann subscribes one quilt of 100 `free` pieces, one of each size from 91x91 to 100x100. She's offered 201, and holds it.
  - She also signs in on her phone, whose search takes about a second. It hears `HELD 201 TIME` before the search reaches 201.
  - Staff then send `SELL 201 ann`. The laptop hears `SOLD 201`, and sends `ACK 201` at once.
- Right answer: the phone hears `SOLD 201` too. NOTES.md says that each of a student's connections gets the news, and that a connected student hears when their hold has ended.
- What happened: in 10 runs of 10, the phone heard nothing after `HELD`, even after a `PING` and a later sale. So it goes on showing a hold on cloth that's sold. Without the laptop's `ACK`, it heard `SOLD 201` in 5 of 5.
- This isn't the delay of the earlier bug 2, since the news never comes. I didn't see it with three small projects.

**2. After `REISSUE`, whoever had the old token can keep the student out.** It takes someone who means to, but a stolen token is what `REISSUE` is for.
- Input:
  - With Ann's token, someone fills her 20 projects, each with 100 pieces that have 40-character names.
  - They sign in as her on 20 connections, and send 200 lines of `PROJECTS` on each without reading the replies.
  - Staff send `REISSUE ann`, and Ann signs in with the new token.
- Right answer: `OK`. README.md says that `REISSUE` "ends their connections", and with 20 idle ones she does get in at once.
- What happened: she got `ERR too_many_sign_ins`, which tells her to close a connection that isn't hers. A second `REISSUE` didn't help. She got in after 58 s if they read nothing, and after 8 minutes if they read up to 4 KB every 20 s, with a 2 KB receive buffer.

### Known gaps, for the owner to decide
- **Sales that are never acknowledged slow each later sale.** With 200 students connected, who each had 10,000 of them, a sale kept the server busy for 0.25 s, against 0.05 s at 2,000. Each of them is also sent again at every sign-in.
- **Half a line closes a signed-in connection after 30 s,** with `BYE idle`. That would catch someone whose terminal sends each key as it's typed. Neither README.md nor NOTES.md mentions it.

### What else I tried
- Data from the release before holds, after a kill and after a stop. It opens, and its offers count. That release refuses to open data that has lines.
- Odd values of `--hold-seconds` and `STAFF_TOKENS`, and a stop while 20 connections search.
- 300 connected students with 20 ordinary projects each during 200 `PUBLISH`es, and with 5 each during 1,999. News of a hold took 0.12 s at most.
- News of a hold behind half a line, and in the middle of 10,000 `ACK`s.
- A student who floods 19 connections with `PING`, `PROJECTS`, `HOLD` or changes of project, and a kill during the last. Others were still served at once.
- A hang-up during a search, with requests queued. The search ends with 100 KB of them, but goes on with 1 MB.
- A store that has filled its memory limit. Sales, `ACK` and `REISSUE` work, staff's `RELEASE` and most additions get `ERR unavailable`, and it restarts.
- A hunt for the slowest flaws and pieces. The worst took 35 ms a remnant, which would be 23 minutes at all the limits, about as README.md says.

## 2027-01-08, of e3bc81c

Two bugs, both about waiting. I found no bad layout, lost sale or panic. Times are from the built server on 4 cores.

### Bugs

**1. While a class's large projects are searched, a student with small ones waits minutes, and loses her turn.**
- Input:
  - Staff publish 2,000 remnants of `1000x1000 plain 20x20@250,250 20x20@500,500 20x20@750,750`.
  - Ann has three projects of `top:300x200:grain`. Bo has one, and is signed in.
  - 30 other students each have three quilts of 100 `free` pieces, one of each size from 91x91 to 100x100.
  - The 30 sign in, on one connection each. Half a second later Ann signs in and sends `HOLD 3`. Ten seconds after that, Bo sends `HOLD 3`.
- Right answer: Ann gets `OK 1` within a few seconds. Alone, her sign-in and `HOLD` take 0.07 s, and she's one of 31 who share the machine. README.md says that a student's long search holds up their own requests, "while others are still served".
- What happened: Bo got `OK 1` at once. Ann got `OK 2`, after 90 s in one run and 114 s in another.
- With 8 quilters she waited 3 s. With 30 who had random pieces of 50 to 140 mm, on remnants of random sizes, she waited 33 s at 3 flaws a remnant and 75 s at 10.
- It also happens to a student who is already connected. Beside 41 quilters, an offer came 113 s after its `PUBLISH`, which followed 300 others with 50 flaws each.

**2. When a sale ends a hold during a search, the holder can hear late.** This is minor, since the holder is the buyer.
- Input: 1,999 remnants are `1000x1000 plain` with 50 flaws, as in `start_a_long_search` in test/full_size.py. Ann holds number 2000, has just one such quilt, and is signed in on 10 connections. While they search, staff send `SELL 2000 ann`.
- Right answer: each connection hears `SOLD 2000` within 2 s. NOTES.md says that a connected student hears that soon "that their hold has begun or ended, even during a long search". If that's only meant of `HELD` and `RELEASED`, it should say so.
- What happened: the last one heard after 6.7 s.

### Known gaps, for the owner to decide
I tried each of these, and it works as README.md or NOTES.md says.
- **A student can't interrupt their own search.** With one quilt on the stock of bug 2, `UNSUBSCRIBE` of that quilt took 92 s. `HOLD` and `RELEASE` wait in the same way, and a new connection starts the search again.
- **A piece may lie along a flaw that ended exactly at a cut.** After `PUBLISH w 100x600 plain 100x10@0,490` and `SELLPART 1 500`, a 100x100 piece is laid at 0,0. Before the cut, that place counted as touching the flaw.
- **A part sale ends the line, however little is sold.** Ann held a remnant, and Bo was next. She bought 1 mm and was first to hold the rest, so she got a new 48 hours and he was second again. Only staff can allow that, but nothing warns them.
- **A plain fit can be missed.** Four pieces of `300x200:free` fit around the center of `500x500 plain`, and get no offer.
- **A repeated `PUBLISH` is safe only until the remnant is sold.** If another till sells it before the repeat, the same cloth goes on sale again.

### What else I tried
- 3 tills and 5 students on 2 connections each, making random requests with 1-second holds, through 30 kills and 10 stops. I checked a million layouts, 250 rests, the order of news, each hold's TIME, that nothing was sold twice, and that every sale was heard.
- The edges of sizes, numbers and flaws, tabs, other alphabets, lines of 8,192 and 8,193 bytes, and a `SELLPART` cut off by a hang-up.
- Classes of 300 to 3,000 with small projects, and strangers who fill the server with half a line each.
- A disk that refuses writes during a part sale and a lapse. A data folder that's reached by a link, replaced while in use or opened by a second server.
- A data file that's damaged, missing or cut short. The server refuses to start, unless the file was cut short after a kill. Then it takes that for a torn write, logs it, and starts without the later changes.
