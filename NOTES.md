# Notes

## Open questions about the spec
None.

## Rules that must always hold
1. My layout has every piece of my project, once each, at its full size and on the cloth.
2. No two of my pieces overlap, and none touches a flaw.
3. No piece of mine is turned against its grain or a one-way print.
4. I'm told of a remnant only with a layout on that very remnant, and I'm told of every one for sale on which the broker finds me a layout.
5. If I was offered a remnant, I hear when it's sold, even if I was away, I've dropped the project or the server has crashed.
6. A remnant is sold once, and I'm never offered it after I've heard that it's sold.
7. Only staff publish and sell, and nobody sees or changes my projects without my token.
8. While I hold a remnant, nobody else holds it or is sold it, even after a crash.
9. Turns come in the order that we joined, and mine lasts its full time unless I buy the remnant, or I or staff release it.
10. No line tells me another student's name or projects, and no other student can take away my place.
11. When staff sell part of a remnant, the sale and the rest are saved together or not at all, even through a crash.
12. If staff send `SELLPART` again because its reply was lost, nothing is cut twice.
13. A connection that has told me of a remnant tells me of its sale, whatever I've acknowledged on another, and says no more of it afterwards.
14. Once my token is replaced, connections made with the old one can't stop me signing in.
15. However large other students' projects are, my search gets its share of the machine.

## Other rules
- A piece stays at least 1 mm from a flaw, since sharing an edge or a corner counts as touching. Two pieces may share an edge, which is one cut.
- No piece is turned on a one-way print, even one that needn't follow the grain.
- A student who is away is offered a remnant when they next sign in, if it's still for sale. They hear nothing of one that came and went meanwhile.
- The broker may miss a tight fit, and makes no fuller search. The rates of fits found in README.md are the floor.
- Students who are searching get equal time on the cores, however many projects or connections each has. A remnant that's being tried isn't interrupted, so on a busy machine every 16 of mine may also wait for one of someone else's.
- No message voids an offer. So after a project is dropped or replaced, a connection may still show a layout of the old pieces.
- A sale that isn't acknowledged is never forgotten.
- Staff enroll each student, and staff record each sale. An offer reserves nothing, and only a hold does.
- A student gets an offer for each project that fits a remnant, and each is laid out as if it had the remnant to itself. They get one `SOLD` for all of them.
- If a connection breaks or a project is dropped just as an offer is sent, the student may hear of the sale of a remnant that they never saw, and may hold it.
- A student may be signed in on several connections, and each gets the news. Rule 6 is about the order on one connection.
- In rule 13, a connection tells of a remnant by `OFFER`, `HELD`, `RELEASED`, a `PLACE` line or its `OK` to `HOLD`. It sends that `SOLD` once. One that signs in after the `ACK` hears nothing of the remnant.
- Once a project is dropped or replaced, no connection starts to send an offer for its old pieces.
- No two remnants for sale have the same name, and nor do two of one student's projects. A sold remnant's name can be used again, but its number can't.
- A remnant can't be edited or withdrawn. To correct one, sell it and publish it again.
- A student can't be removed. To shut one out, reissue their token and don't hand it over. They keep their places, and staff can release each hold as it begins.
- A flaw has to lie wholly on its remnant. Flaws may overlap.
- While nothing can be saved, new offers wait, and can hold up the ones that are repeated at a sign-in. They're tried again every 5 seconds and at each request. Replies and sales are still sent.
- A blank line is ignored. An unknown command or a wrong token closes the connection, and so does a minute's silence before signing in.
- After 30 wrong staff tokens, an Internet address gets one try every 2 seconds, and otherwise `ERR throttled`. Private addresses, and tokens of 16 bytes or more, are never throttled.
- On a full server, a newcomer takes the place of someone who hasn't signed in and has been silent for 5 seconds, or else gets `BYE full`.
- Clients who have sent a line but not signed in may hold half of the server's places. Beyond that, a first line that doesn't sign in gets `ERR sign_in_first`. That closes the connection, and so does `ERR too_many_sign_ins`, for a student's 21st.
- Only the connections with a student's latest token count toward their 20, from the reply to `REISSUE` on. One with an old token that's stuck on unread lines is reset after 2 to 4 seconds, with no `BYE`. Until it has closed, it still takes one of the server's places.

### Holds
- A student may be in 5 lines, each for a remnant that they were offered, and gets one turn at each remnant. Someone who leaves while waiting may join again, at the back.
- A held remnant is listed and offered as before, and is sold only to its holder. A sale ends its whole line.
- A hold lasts 48 hours, or `--hold-seconds` as it was when the hold began, rounded up to a whole second. It goes by the machine's clock, and runs down while the server is stopped.
- The next hold begins when the end of the last one is saved, so never while the server is stopped. While a lapse can't be saved, its news waits, and `HOLDS` gets an error.
- A connected student hears within 2 seconds that their hold has begun or ended, even during a long search. That includes its end by `SELL` or `SELLPART`.
- A connection that's behind still gets `RELEASED` for a remnant that has since been sold, before its `SOLD`. So the record of a hold that was released or lapsed is kept for good.
- A badly written name in `SELL`, `SELLPART` or `RELEASE` gets `ERR bad_name` before anything is looked up, as in any request.

### Selling a part
- `SELLPART` sells the old number just as `SELL` does, which ends its line. The rest is a new remnant under the next number, with the same name, width and print. Nobody is in line for it or has had a turn at it.
- The rest keeps the flaws that are on it, in their order, measured from its new top edge.
- Of a flaw that's cut through, the rest keeps the lower part, at Y 0. A flaw that ends exactly at the cut goes with the buyer, so a piece may lie along that edge.
- A bad length gets `ERR bad_size a length is one whole number of millimeters, from 1 to 100000`, even if the number or the name is bad too. Then come `SELL`'s refusals, and last `ERR nothing_left`, for the whole length or more. A full stock is no reason to refuse.
- A repeat gets `ERR sold`, which doesn't give the rest's number. `STOCK` has it, under the same name.
- A connection that's behind may be offered the rest before it hears that the old number is sold.
