# Notes

## Open questions
None.

## Rules that always hold
Who may see and do what:

- **A visitor** can only join, sign in or reset a password.
- **A member** reads the forum, starts topics and replies. They edit and delete their own posts, flag other people's, and see their own flags and record.
- **A moderator** also sees cases, rules on them, reverses any moderator's ruling, and invites or disables members. They see other members' pages, suspend and sweep ordinary members, and lift or restore what any moderator did. About their own posts, they see just what any author would.
- **An admin** is a moderator who also gives out roles.
- **Whoever runs the server** is trusted with the flaggers' names, which are in its data and its log, and may post.

From the brief:

1. One member's flag never hides a post alone, however good their record is.
2. Authors never learn who flagged them, even if they're moderators.
3. Text that a moderator has cleared can't be hidden by flags again unless it's edited.
4. After a reversal, each flagger's record is exactly what it would have been if the ruling had gone that way from the start, whatever was edited in between.
5. A flag weighs what its flagger's record had earned when they raised it.
6. Enough weight hides a post until it's reviewed or repaired. Other members can't read it meanwhile.
7. The author of a hidden post sees why, and can repair it once. No post is repaired twice.
8. A moderator's queue has every case that's waiting on other people's posts, with the heaviest first.

To keep those honest:

9. Nobody posts or flags in someone else's name, and only its author changes a post.
10. Nobody flags their own post, or has two flags in one case.
11. Only a moderator rules, and never on their own post.
12. No flag or ruling is ever changed or erased. A reversal is a new ruling.
13. An author can't shake off flags by editing or deleting a post.
14. No reply is added to a topic while its first post is swept, or a ruling to remove it stands.
15. No edit or repair puts back a text whose flags stand upheld on that post, unless that text also stands cleared.
16. What a moderator is sent of a case is the same whatever its flaggers' records are, so long as its rounded weight is the same.
17. No ruling to keep an edit upholds a flag on the post's present text, or rejects a flag on any text but the one that the post had at the case's first ruling.

For suspensions and sweeps:

18. No post, edit or flag is saved from a suspended member, apart from a repair or a deletion.
19. A sweep takes only that member's posts, and none whose text stands cleared.
20. Once a post is restored, its standing and its flaggers' records are exactly what they would be if the sweep had left it out.
21. Nobody sees their own member's page, lifts their own suspension or restores their own post, even if they've since become a moderator.
22. A member's page has nothing about the flags that they raised, and a sweep tells its author nothing new about flags.

For quotes:

23. A quote never shows words that its named author didn't write in that post.
24. A reply without a quote works as it would if there were no quotes.
25. A reply's quote is never added, replaced or dropped once it's posted.
26. In a topic, a quote shows no words of a post that its reader can't read.
27. Deleting a quoted post takes no words from an existing case about the reply, unless an earlier build opened it.

## Other rules
- A flag weighs 100 × (upheld + 1) ÷ (upheld + rejected + 2), rounded down. So a newcomer's weighs 50, and nobody's reaches 100. Flags that are still waiting don't count in a record, unless their post is swept.
- A post is hidden when the flags in one case weigh 150 or more.
- Anyone may join. The rules count accounts, so one person with several is a known limit. All that holds them back is that each account needs its own email address, and that rejected flags lose weight.
- A post's flags gather in one case until that's ruled on or the post is repaired. Later flags open a new case. One flag is enough to put a case in the queue, and among equal weights the oldest comes first. The 100 heaviest are listed.
- A flag can't be taken back, and a member who has 20 waiting can't raise another. A hidden post takes no more flags.
- An author isn't told of flags until they hide the post or are ruled on. My posts then shows a count until they repair it or mark it as read, and no mail is sent. They see all of the case's reasons, even those of flags that a kept edit rejected, and the moderator's note, but not the flags' notes, number, weights or times.
- Moderators don't see who flagged, since they write posts too. They see each flag's reason, its note, the version that it's about and whether it's their own, with no name, time, record or weight. Under the note, the flag's form says "Don't sign it. Moderators write posts too."
- Wherever a moderator gets a case's weight, it's rounded down to a multiple of 50, and shown as "under 50", "50+", "100+" and so on. The queue's order and the hiding of posts go by exact weights, and members see their own record and weights exactly.
- A moderator may rule on a post that they flagged. That's how they remove abuse on sight, and with only two of them a case could otherwise be stuck.
- Rejecting a flag clears exactly the text that it was on, for that post. Editing back to a cleared text makes it cleared again.
- "Uphold and remove" upholds all of a case's flags, and "Reject and clear" rejects them all.
- "Uphold, but keep the edit" rejects the flags on the text that the post had at the case's first ruling, and upholds the rest. If all were on that text, it upholds them all. It's allowed just when the post isn't deleted, and it would uphold no flag on the present text. Spacing is ignored throughout, and the post's text doesn't change.
- The moderator is told first how many flags that would reject, and a reversal's form shows their text. A kept text that nobody flagged can still be flagged. If an earlier build made a case's first ruling, the post's present text stands in for the one that it had then.
- Each flag's outcome is settled when the ruling is made, so no later edit changes it. Records, My flags and the refusal to put a text back all go by it. A kept edit that an earlier build saved upholds all of its case's flags.
- An edit or a repair is refused if it would change the post to any text on which one of that post's flags stands upheld. Title and body are compared together, and spacing is ignored. The author is told "A moderator upheld flags on that text, so it can't be put back.", and keeps what they typed. A refused repair isn't used up.
- That refusal ends if a reversal rejects the flag. It doesn't apply to a text that another case has cleared exactly, spacing included, or to saving a post unchanged.
- An edit never sends a post back to the queue, even if flags on it stand upheld. Only a new flag does.
- A flag or a ruling is refused if the post has changed since it was read. So that an author can't dodge them, a post that has had ten edits can only be edited once a minute. A repair or a deletion never has to wait.
- A repair has to change more than spacing. The post then can't be edited until its case is ruled on. The repair isn't given back if the flags are rejected.
- A repair brings the post back at once, since the moderators may be away for days. The case stays in the queue, and the moderator sees both texts.
- The chance to repair a hidden post lasts until a moderator rules. A post that's been removed can't be repaired.
- A reversal needs another verdict, and a note that says why.
- A reversal doesn't reach flags that were raised in the meantime. It corrects each flagger's record, and so the weight of their next flag. A flag keeps the weight that it had when it was raised, so reversing one ruling never hides or shows some other post.
- In the list of topics and in search, a reply that's deleted, removed or swept counts for nothing: not toward a topic's number of replies, its time or its place. A hidden reply counts, and a topic with none that count goes by its first post. Pages within a topic still have every post.
- A topic's title is part of its first post, and is hidden with it. A topic is only listed for someone who can't read that post while it has a reply that counts. The same goes for a swept topic, even for its author.
- A topic takes no replies, and offers no reply form, while its first post is swept or a ruling to remove it stands, whether or not that post is deleted. It opens again once neither is so. A topic that's only deleted takes replies, and a deleted post shows as deleted whatever has been ruled.
- Deleting a post can't be undone. Nobody is shown its text again, except that moderators still see any version that was flagged, and its quote in a case that was already open.
- Nobody can join or be invited with a name that another member has, whatever its case or spacing, and leaving out invisible characters. An admin whom a start adds is called Admin, or else the first of Admin 2, Admin 3 and so on that's free.
- Wherever blank text is refused or spacing is ignored, Unicode's default-ignorable characters are left out, and any Unicode whitespace or the blank Braille cell (U+2800) is a space. That covers titles, posts, notes, names and search. Text is still saved as typed, and clearing is exact.
- A blank text that's already saved stays, but an edit of such a post has to fill it in. A topic opens from its excerpt as well as its title.
- While an account is disabled, ordinary members get "Former member" wherever they'd get its name, and moderators get the name. Nobody can join or be invited as "Former member", whatever its case or spacing.
- A member can write 200 posts in a day, counting topics, replies and any that they've deleted. The day ends at midnight UTC.
- A title has up to 120 characters, a post 5,000 and a note 500. Search looks at each topic's title and first post.

### Quotes
- A member who can reply in a topic can quote any of its visible posts, including their own. A reply has one quote at most, and still needs words of its own. The quote doesn't count toward its 5,000 characters.
- The chosen quote stays in the form from one page of the topic to another, but not through a reload.
- A reply is refused if the quoted post doesn't exist, is in another topic, is out of view, or has changed since it was chosen, even in its title. The writer keeps what they typed, and can quote the post again or drop the quote.
- A quote is shown above its reply's text, in the topic and in any case about that reply, but not in My posts or on a member's page. It has the author's name, a link to their post, and the first 200 characters of its body, with "…" if there's more. It never has a title, or that post's own quote.
- It keeps its words when the post is edited, and says "Edited since" while any of the post's body is different, even in spacing.
- In a topic, a quote goes wherever its reply's text does. While the quoted post is hidden, removed, swept or deleted, it says so in place of the words and the mark.
- Words that the post no longer begins with are also withheld while it or the reply has a repair waiting for review, or any flag that a standing ruling upholds. They still show if that exact body stands cleared on the quoted post. Other waiting flags make no difference, even if a sweep upholds them.
- The quoted author still sees their own words until the quoted post is deleted, and so does a moderator in a case about the reply. A case that was opened before then keeps them. A later case, or one that an earlier build opened, only has them if that body was flagged and isn't the moderator's own.
- A flag on a reply is about that reply alone, and opens no case on the post that it quotes.

### A member's page
- Moderators reach it from a post, a case or People. It lists the member's posts, newest first and 20 to a page, each with its standing, and its text unless it's deleted. It lists every suspension, lifting, sweep and restoring, with who did it, when, and the note.
- A case's screen says how many of its author's other posts are swept or have a flag that stands upheld. That includes deleted posts, and counts each post once.
- Suspending, lifting, sweeping and restoring each need a note that isn't blank. The member is shown the note of a suspension or a sweep, but not who wrote it. Only moderators see the other two.

### Suspending
- A moderator can suspend an ordinary member for 1, 7 or 30 days, of 24 hours each, which end by themselves. A new suspension replaces the one in force, even if it's shorter. People shows who's suspended.
- Any other moderator can lift a suspension. That's refused if it has ended, or has been replaced since they looked.
- A suspended member can't start a topic, reply, edit or flag, and isn't offered those. Every screen shows them the note and when it ends. They can still read, delete their own posts and repair a hidden one, and the flags that they've already raised count as before.
- A suspension goes on if its member is made a moderator. It doesn't stop them from moderating.

### Sweeping and restoring
- A moderator can sweep what a suspended or disabled ordinary member first wrote in the last 24 hours, the last 7 days, or ever, whenever it was last edited. It leaves out posts that are deleted, already removed or swept, or whose text stands cleared.
- The moderator is told first how many posts and waiting cases it would take. It's refused if either number has changed since, or if it would take nothing.
- A swept post is removed, as by a ruling, until it's restored. Ending the suspension, enabling its author, deleting it and reversing an earlier ruling on it all leave it swept.
- Flags that were waiting on a swept post count as upheld, and not among their flagger's 20. Their cases leave the queue, can't be ruled on, and aren't listed among the rulings. A reversal doesn't reach them, even if it clears a text that the sweep would then have left out.
- The author sees the sweep's note on each post that isn't deleted, and nothing of its waiting cases. A sweep or a restoring adds nothing to the count on My posts.
- Any other moderator can restore one swept post, or all that a sweep still holds. A post is held only by the sweep that took it, so a later one that left it out doesn't keep it removed.
- A restored post's waiting cases are back in the queue at their old weights, even if a flagger then has more than 20 waiting. A hidden post is hidden again, with any repair still to use, and a deleted one stays deleted. Flags that were raised meanwhile keep their weights.
