# Reviews

## 2027-01-08, after quotes were added

**Tried on the built server:** quotes of posts that were then edited, hidden, repaired, ruled on or deleted; markup, control and invisible characters; extreme ids and pages; a visitor and a member on the moderators' calls; 60 replies racing an edit; a kill, a second server on the same data, and a journal cut short. With 4,000 of the longest topics and one of 9,750 replies, a search took 150 ms. Only My flags was slow, at 1.5 s for 2,000 flags in that topic.

**Tried on the page,** partly in Chromium: a quoting reply with a lost answer, no network, a reload and a restart; quotes and their links across pages; and posts that change under an open form.

### Bugs

1. **A topic with an invisible title shows its text on the front page, but can't be clicked, so members can't get to Flag.**
   - **Input:** Ann chooses New topic, pastes one zero-width space (U+200B) as the title, writes "Bo is a thief, and lives at 4 Elm St.", and posts. Bo opens the front page.
   - **Right answer:** it's refused with "Enter a title of up to 120 characters.", as a title of spaces is, or else its row can be opened like any other. SPEC.md relies on members being able to flag the abuse that they see.
   - **What it did:** it saved the topic. Bo sees the sentence, but the row's only link is 0 pixels wide in Chromium, and clicking the sentence does nothing. A moderator's link to it on Ann's page has no width either. The topic still opens if its address is guessed.
   - **Other blanks get through too.** A title of U+2060 is saved. So is a quoting reply of just U+200B, though NOTES.md says that a reply "needs words of its own", and a suspension's note of just U+200B, though it needs one "that isn't blank". An invitation for the name U+00AD is saved, and that name's link in People is 0 pixels wide.

### For the owner to decide

README.md or NOTES.md allows each of these, and each could hurt a member. I saw them all.

1. **A quote can bring back abuse that a moderator upheld flags on.** Ann posts "Bo lives at 4 Elm St.", quotes it in a reply, and changes the post's "." to "!". Flags hide it, she repairs it, and a moderator chooses "Uphold, but keep the edit". The quote was withheld until then, and that ruling shows it to everyone again. The case doesn't tell the moderator of the quote. It also stays in view if the two versions differ only after their 200th character, so that it shows exactly the start of the upheld text.
2. **An author can leave a moderator with no evidence** (NOTES.md, question 1). Ann posts "Bo is a thief.", quotes it in a reply of ".", and edits the post to "Hello". Bo flags the reply, where the words still show, and Ann deletes the first post. The case now has only ".", and rejecting it would count against Bo.
3. **A spammer's topic can stay on the front page after a sweep** (wider than NOTES.md's question 3). Sam starts a topic and replies to it. A moderator removes its first post by a ruling, and then sweeps everything. "Removed topic" stays listed with 1 reply, and others can read nothing in it. So does "Deleted topic" if Sam deleted the first post himself. A topic that his swept reply moved to the top stays there.
4. **A member can pass for another.** Beside "ann", the names "ann" + U+2800 (a blank Braille cell) and U+202E + "nna" are accepted, and both are drawn as "ann". README.md allows names that look alike, but NOTES.md says that invisible characters are left out.
5. **Upheld words can be put straight back** with U+200B added. They're in view at once, and the post doesn't return to the queue.
6. **A suspended member can post new abuse** as the repair of a hidden post, which is in view at once.
7. **One mailbox can hide a post,** with accounts for bo@, bo+1@ and bo+2@.

## 2027-01-08, a second look

This left aside quotes and the findings above.

**Tried on the built server:** inviting, withdrawing, disabling and roles; a mail relay that refuses, defers or hangs; data from a build with the first saved layout, and going back to that build; search and paging through 1,401 topics; and races of two rulings with two sweeps, of eight people joining with one name, and of two admins demoting each other. With 5,000 rulings on the longest posts and 5,000 invitations, the slowest read took 190 ms.

**Tried in Chromium:** joining; the moderators' forms while the case, the suspension or their own role changed; flagging, editing and ruling on posts with odd text; bad addresses; and most screens at a phone's width. Backups weren't tried, since this machine lacks the tool that `stet deploy` needs.

### Bugs

1. **If a post is edited before its ruling is reversed, a flagger's record isn't what it would have been.**
   - **Input:** Ann posts "You fool.", and Bo flags it. She edits it to "I disagre.", and Cy flags that. A moderator chooses "Reject and clear". Ann mends her typo, to "I disagree." The moderator reverses the ruling to "Uphold, but keep the edit".
   - **Right answer:** Cy has one rejected flag, and weighs 33. That's what he has if the edit is kept from the start, and Ann then mends the typo. SPEC.md and rule 4 of NOTES.md say that the two are the same, and the reversal's form says "Each flagger's record will be just as if the new ruling had been made from the start."
   - **What it did:** Cy has one upheld flag, and weighs 66, with no warning to the moderator. Ann is also refused if she puts "I disagre." back. The same happens if the edit is kept at first, the typo is mended, and the ruling is reversed to "Reject and clear" and back again. So the same verdict gives Cy 33 before, and 66 after.
   - **Two rules conflict here.** NOTES.md also says that a reversal "keeps the post's present text, even if it's been edited since", and the program follows that. The owner's earlier ticket on kept edits asks for both, and none of its cases has an edit between two rulings. If that rule is meant to win, then SPEC.md, rule 4, the form and the guide promise too much.
2. **An unsaved edit or repair vanishes after a look at the topic's next page.** This is a small one.
   - **Input:** Ann opens her topic of 37 posts from the front page, chooses Edit on its first post, and types a new text. She presses 2 to check a reply, and then 1.
   - **Right answer:** her text is back, or is shown in a notice, as it is when she edits on page 2 and presses 1 and then 2.
   - **What it did:** the editor has closed, with no question or notice, and Edit starts again from the saved text. A reload doesn't help. The text does turn up in a notice if she goes Back twice, or opens the topic again from the front page, but nothing tells her so. A repair goes the same way.

### For the owner to decide

I saw each of these. No rule forbids them, and each could hurt a member.

1. **Nobody can take down abuse that's in a name.** Sam joins as "Bo is a thief, and lives at 4 Elm St.", and replies to a topic 200 times. An admin suspends him, disables him and sweeps everything. Every member still reads that sentence 200 times, above "Removed by a moderator.", on seven pages. Nothing renames or removes an account that's in use, so a member can't mend a typo in their own name either.
2. **One sweep lets two accounts hide anything.** A third account posts 20 pieces of spam, and the two flag them all. Once a moderator sweeps those, each of the two weighs 95, and they hid 20 innocent topics. Having all of those rejected ended it.
3. **Reversing a removal may not bring the post back, and the case doesn't say why.** A post is hidden, repaired and hidden again, and both cases are ruled "Uphold and remove". The second is reversed to "Reject and clear". It reads "Rejected, text cleared" under the badge "Removed", and doesn't mention the first case. The author is told both that it's removed and that the flags were rejected. Before the reversal, each flagger had two upheld flags for the one post.
4. **An edit can hide a cleared post at once, with no new flag.** Ann's text A is flagged, she edits it to B, and two more flags hide it. She repairs it back to A, and three flags hide that. The first case is cleared, so the post is back, as cleared. Her next edit hides it, by the second case's flags on the cleared text. She has no repair left, and My posts shows no count.
5. **With one moderator, flags on their posts are never reviewed.** That's how a new forum starts. Three members hid the admin's post, and hid it again after its repair. It stays hidden, and the only queue is empty.
6. **Blank lines can bury a post's Flag button.** "Bo is a thief.", 4,980 line breaks and "." make a post 127,592 pixels tall, with Flag and all later replies below that.

Two things only look wrong. At 360 pixels, People prints the role of a member who is disabled and suspended one letter to a line. And an error such as "There's no such member." has no margin.
