# Notes

## Open questions about the spec
- **Does a piece "touch" a flaw if it only shares an edge or a corner with it?** Taken as yes, so a piece stays at least 1 mm from a flaw. Two pieces may share an edge, which is one cut.
- **May a piece that needn't follow the grain be turned on a one-way print?** Taken as no, since the print would run sideways on it.
- **Is a student who is away offered a remnant?** They're offered it when they next sign in, if it's still for sale. They hear nothing of one that came and went meanwhile.
- **How hard should the broker try?** "Several packing orders" is taken to allow a missed fit. It misses most where 10 or more pieces have little room among many flaws, as README.md's table shows. It also misses some exact fits, such as four pieces that wheel around a fifth. A fuller search would find more, and make sign-ins slower.
- **Should a student be told that their offers are void when they drop or replace a project?** Taken as no. Their other connections aren't told of the change, so one may still show a layout of the old pieces. The alternative is a new kind of line.
- **May the broker ever forget a sale that isn't acknowledged?** Taken as no. So a student who never sends `ACK` has a list that only grows, and each sale reads the whole list of everyone who's connected. With 300 students and 2,000 offers each, that takes 0.14 s. The alternative is to forget a sale after a term.
- **Who counts as a student, and who sells?** Staff enroll each student, and staff record each sale. An offer reserves nothing.

## Rules that must always hold
1. My layout has every piece of my project, once each, at its full size and on the cloth.
2. No two of my pieces overlap, and none touches a flaw.
3. No piece of mine is turned against its grain or a one-way print.
4. I'm told of a remnant only with a layout on that very remnant, and I'm told of every one for sale on which the broker finds me a layout.
5. If I was offered a remnant, I hear when it's sold, even if I was away, I've dropped the project or the server has crashed.
6. A remnant is sold once, and I'm never offered it after I've heard that it's sold.
7. Only staff publish and sell, and nobody sees or changes my projects without my token.

## Other rules
- A student gets an offer for each project that fits a remnant, and each is laid out as if it had the remnant to itself. They get one `SOLD` for all of them.
- If a connection breaks or a project is dropped just as an offer is sent, the student may hear of the sale of a remnant that they never saw.
- A student may be signed in on several connections, and each gets the news. Rule 6 is about the order on one connection.
- Once a project is dropped or replaced, no connection starts to send an offer for its old pieces. Earlier offers aren't withdrawn.
- No two remnants for sale have the same name, and nor do two of one student's projects. A sold remnant's name can be used again, but its number can't.
- A remnant can't be edited or withdrawn. To correct one, sell it and publish it again.
- A student can't be removed. To shut one out, reissue their token and don't hand it over.
- A flaw has to lie wholly on its remnant. Flaws may overlap.
- While nothing can be saved, new offers wait, and can hold up the ones that are repeated at a sign-in. They're tried again every 5 seconds and at each request. Replies and sales are still sent.
- A blank line is ignored. An unknown command or a wrong token closes the connection, and so does a minute's silence before signing in.
- After 30 wrong staff tokens, an Internet address gets one try every 2 seconds, and otherwise `ERR throttled`. Private addresses, and tokens of 16 bytes or more, are never throttled.
- On a full server, a newcomer takes the place of someone who hasn't signed in and has been silent for 5 seconds, or else gets `BYE full`.
- Clients who have sent a line but not signed in may hold half of the server's places. Beyond that, a first line that doesn't sign in gets `ERR sign_in_first`. That closes the connection, and so does `ERR too_many_sign_ins`, for a student's 21st.
