# Notes

## Rules that must always hold
1. My layout has every piece of my project, once each, at its full size and on the cloth.
2. No two of my pieces overlap, and none touches a flaw.
3. No piece of mine is turned against its grain, and none at all is turned on a one-way print.
4. I'm offered a remnant only with a layout on that very remnant, and I'm offered every one for sale on which the broker finds me a layout.
5. If I was offered a remnant, I hear when it's sold, even if I was away, I've dropped the project or the server has crashed. Each connection that has told me of it tells me of the sale once, whatever I've acknowledged on another. No connection says more of a remnant after its `SOLD`.
6. Only staff publish and sell, and a remnant is sold once.
7. When staff sell part of a remnant, the sale and the rest are saved together or not at all, even through a crash. If they repeat the request, nothing is cut twice.
8. Nobody sees or changes my projects without my token, and no line tells me another student's name or projects.
9. While I hold a remnant, nobody else holds it or is sold it, even after a crash.
10. Turns come in the order that we joined, and no other student can take away my place. My turn lasts its full time unless I buy the remnant, or I or staff release it.
11. Once my token is replaced, connections made with the old one can't stop me signing in, unless the server is completely full. There they keep their places for a few seconds after `REISSUE`, and until then I may get `BYE full`.
12. However large other students' projects are, my search gets its share of the machine.

## Other rules

### Remnants and layouts
- A piece stays at least 1 mm from a flaw, since sharing an edge or a corner counts as touching. Two pieces may share an edge, which is one cut.
- A flaw has to lie wholly on its remnant. Flaws may overlap.
- A remnant can't be edited or withdrawn. To correct one, sell it and publish it again.
- No two remnants for sale have the same name, and nor do two of one student's projects.

### Offers and news
- A student gets an offer for each project that fits a remnant, and each is laid out as if it had the remnant to itself. They get one `SOLD` for all of them.
- An offer reserves nothing, and only a hold does.
- A student who is away is offered a remnant when they next sign in, if it's still for sale. They hear nothing of one that came and went meanwhile.
- No message voids an offer. So after a project is dropped or replaced, a connection may still show a layout of the old pieces.
- If a connection breaks or a project is dropped just as an offer is sent, the student may hear of the sale of a remnant that they never saw, and may hold it.
- Each of a student's connections gets the news. In rule 5, a connection tells of a remnant by `OFFER`, `HELD`, `RELEASED`, a `PLACE` line or its `OK` to `HOLD`. One that signs in after the `ACK` hears nothing of the remnant.
- While nothing can be saved, new offers wait, and can hold up the ones that are repeated at a sign-in. They're tried again every 5 seconds and at each request. Replies and sales are still sent.
- A share in rule 12 is equal time on the cores, however many projects or connections a student has. A remnant that's being tried isn't interrupted, so on a busy machine every 16 of a student's may also wait for one of someone else's.

### Holds
- Someone who leaves a line while waiting may join it again, at the back.
- A hold lasts for `--hold-seconds` as it was when the hold began, rounded up to a whole second. It goes by the machine's clock, and runs down while the server is stopped.
- The next hold begins when the end of the last one is saved, so never while the server is stopped. While a lapse can't be saved, its news waits, and `HOLDS` gets an error.
- A connected student hears within 2 seconds that their hold has begun or ended, even during a long search. That includes its end by `SELL` or `SELLPART`.
- A connection that's behind still gets `RELEASED` for a remnant that has since been sold, before its `SOLD`. So the record of a hold that was released or lapsed is kept for good.

### Selling a part
- Of a flaw that's cut through, the rest keeps the lower part, at Y 0. A flaw that ends exactly at the cut goes with the buyer, so a piece may lie along that edge.
- A bad length gets `ERR bad_size a length is one whole number of millimeters, from 1 to 100000`, even if the number or the name is bad too. Then come `SELL`'s refusals, and last `ERR nothing_left`, for the whole length or more.
- A repeat gets `ERR sold`, which doesn't give the rest's number. `STOCK` has it, under the same name.
- A connection that's behind may be offered the rest before it hears that the old number is sold.

### Connections and tokens
- A blank line is ignored. An unknown command or a wrong token closes the connection, and so does a minute's silence before signing in.
- A badly written request is refused before its sender is checked or anything is looked up.
- A student can't be removed. To shut one out, reissue their token and don't hand it over. They keep their places in line, and staff can release each hold as it begins.
- After `REISSUE`, a connection with the old token that's stuck on unread lines is reset in 2 to 4 seconds, with no `BYE`.
- After 30 wrong staff tokens, an Internet address gets one try every 2 seconds, and otherwise `ERR throttled`. Private addresses, and tokens of 16 bytes or more, are never throttled.
- On a full server, a newcomer replaces someone who hasn't signed in and has been silent for 5 seconds, or else gets `BYE full`.
- Clients who have sent a line but not signed in may fill half of the server. Beyond that, a first line that doesn't sign in gets `ERR sign_in_first`. That closes the connection, and so does `ERR too_many_sign_ins`, for a student's 21st.
