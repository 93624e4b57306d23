# Reviews

## 2027-01-08, after quotes were added

**Tried on the built server:** quotes of posts that were then edited, hidden, repaired, ruled on or deleted; markup, control and invisible characters; extreme ids and pages; a visitor and a member on the moderators' calls; 60 replies racing an edit; a kill, a second server on the same data, and a journal cut short. With 4,000 of the longest topics and one of 9,750 replies, a search took 150 ms. Only My flags was slow, at 1.5 s for 2,000 flags in that topic.

**Tried on the page,** partly in Chromium: a quoting reply with a lost answer, no network, a reload and a restart; quotes and their links across pages; and posts that change under an open form.

### Bugs

1. **A topic with an invisible title shows its text on the front page, but can't be clicked, so members can't get to Flag.**
   - **Input:** Ann chooses New topic, pastes one zero-width space (U+200B) as the title, writes "Bo is a thief, and lives at 4 Elm St.", and posts. Bo opens the front page.
   - **Right answer:** it's refused with "Enter a title of up to 120 characters.", as a title of spaces is, or else its row can be opened like any other. SPEC.md relies on members being able to flag the abuse that they see.
   - **What it did:** it saved the topic. Bo sees the sentence, but the row's only link is 0 pixels wide in Chromium, and clicking the sentence does nothing. A moderator's link to it on Ann's page has no width either. The topic still opens if its address is guessed.
   - **Other blanks get through too.** A title of U+2060 is saved. So is a quoting reply of just U+200B, though NOTES.md says that a reply "needs words of its own", and a suspension's note of just U+200B, though it needs one "that isn't blank". An invitation for the name U+00AD is saved, and that name's link in People is 0 pixels wide.

### For the owner to decide

README.md or NOTES.md allows each of these, and each could hurt a member. I saw them all.

1. **A quote can bring back abuse that a moderator upheld flags on.** Ann posts "Bo lives at 4 Elm St.", quotes it in a reply, and changes the post's "." to "!". Flags hide it, she repairs it, and a moderator chooses "Uphold, but keep the edit". The quote was withheld until then, and that ruling shows it to everyone again. The case doesn't tell the moderator of the quote. It also stays in view if the two versions differ only after their 200th character, so that it shows exactly the start of the upheld text.
2. **An author can leave a moderator with no evidence** (NOTES.md, question 1). Ann posts "Bo is a thief.", quotes it in a reply of ".", and edits the post to "Hello". Bo flags the reply, where the words still show, and Ann deletes the first post. The case now has only ".", and rejecting it would count against Bo.
3. **A spammer's topic can stay on the front page after a sweep** (wider than NOTES.md's question 3). Sam starts a topic and replies to it. A moderator removes its first post by a ruling, and then sweeps everything. "Removed topic" stays listed with 1 reply, and others can read nothing in it. So does "Deleted topic" if Sam deleted the first post himself. A topic that his swept reply moved to the top stays there.
4. **A member can pass for another.** Beside "ann", the names "ann" + U+2800 (a blank Braille cell) and U+202E + "nna" are accepted, and both are drawn as "ann". README.md allows names that look alike, but NOTES.md says that invisible characters are left out.
5. **Upheld words can be put straight back** with U+200B added. They're in view at once, and the post doesn't return to the queue.
6. **A suspended member can post new abuse** as the repair of a hidden post, which is in view at once.
7. **One mailbox can hide a post,** with accounts for bo@, bo+1@ and bo+2@.
