# Notes

## Open questions
None.

## Rules that always hold
Who may see and do what:

- **A visitor** can only join, sign in or reset a password.
- **A member** reads the forum, starts topics and replies. They edit and delete their own posts, flag other people's, and see their own flags and record.
- **A moderator** also sees cases, rules on them, reverses any moderator's ruling, and invites or disables members. They see other members' pages, suspend and sweep ordinary members, and lift or restore what any moderator did. About their own posts, they see just what any author would.
- **An admin** is a moderator who also gives out roles.
- **Whoever runs the server** is trusted with the flaggers' names, which are in its data and its log, and may post.

From the brief:

1. One member's flag never hides a post alone, however good their record is.
2. Authors never learn who flagged them, even if they're moderators.
3. Text that a moderator has cleared can't be hidden by flags again unless it's edited. Rejecting a flag clears exactly the text that it was on, spacing included, for that post and whenever it has that text.
4. After a reversal, each flagger's record is exactly what it would have been if the ruling had gone that way from the start, whatever was edited in between.
5. A flag weighs what its flagger's record had earned when they raised it. No later ruling, reversal or restoring changes that, so none of them hides or shows some other post.
6. Enough weight hides a post until it's reviewed or repaired. Other members can't read it meanwhile.
7. The author of a hidden post sees why, and can repair it once. No post is repaired twice, even if the flags are rejected.
8. A moderator's queue has every case that's waiting on other people's posts, with the heaviest first.

To keep those honest:

9. Nobody posts or flags in someone else's name, and only its author changes a post.
10. Nobody flags their own post, or has two flags in one case.
11. Only a moderator rules, and never on their own post.
12. No flag or ruling is ever changed, taken back or erased. A reversal is a new ruling. Each flag's outcome is settled when a ruling is made, and no later edit changes it.
13. An author can't shake off flags by editing or deleting a post.
14. No reply is added to a topic while its first post is swept, or a ruling to remove it stands. It offers no reply form meanwhile.
15. No edit or repair changes a post to a text on which one of its flags stands upheld, unless that exact text also stands cleared. Title and body are compared together, and spacing is ignored. The author is told "A moderator upheld flags on that text, so it can't be put back.", and keeps what they typed and any unused repair.
16. What a moderator is sent of a case is the same whatever its flaggers' records are, so long as its rounded weight is the same.
17. "Uphold, but keep the edit" rejects the flags on the text that the post had at the case's first ruling, and upholds the rest. If all were on that text, it upholds them all. It's allowed just when the post isn't deleted and it would uphold no flag on the present text, which it leaves as it is. Spacing is ignored throughout. If an earlier build made the first ruling, the present text stands in for the one that the post had then, and a kept edit that was saved without its rejected texts upholds every flag.

For suspensions and sweeps:

18. No post, edit or flag is saved from a suspended member, apart from a repair or a deletion.
19. A sweep takes only that member's posts, and none whose text stands cleared.
20. Once a post is restored, its standing and its flaggers' records are exactly what they would be if the sweep had left it out. Its waiting cases are back in the queue, even if a flagger then has more than 20 waiting.
21. Nobody sees their own member's page, lifts their own suspension or restores their own post, even if they've since become a moderator.
22. A member's page has nothing about the flags that they raised, and a sweep tells its author nothing new about flags.

For quotes:

23. A quote never shows words that its named author didn't write in that post.
24. A reply's quote is never added, replaced or dropped once it's posted.
25. A quote's words go only to these readers:
    - **In a topic,** they go to those who can read both the reply and the quoted post. Words that the post no longer begins with go only to its author while it or the reply has a repair waiting for review, or a flag that a standing ruling upholds, unless that exact body stands cleared on the post. A flag that only a sweep upholds makes no difference.
    - **In a case about the reply,** they go to the moderator, and deleting the quoted post doesn't take them away. A case that's opened after the deletion, or that an earlier build opened, only has a deleted post's words if that body was flagged and isn't the moderator's own.

## Other rules
These are the ones that neither SPEC.md nor README.md gives.

### Flags and cases
- A flag weighs 100 × (upheld + 1) ÷ (upheld + rejected + 2), rounded down. So a newcomer's weighs 50, and nobody's reaches 100.
- A case is open, and gathers its post's flags, until it's ruled on or the post is repaired. One flag is enough to put it in the queue, where it stays after a repair, with both texts.
- An author isn't told of flags until they hide the post or are ruled on. My posts then shows a count until they repair it or mark it as read, and no mail is sent. They see all of the case's reasons, even those of flags that a kept edit rejected, and the moderator's note, but not the flags' notes, number, weights or times.
- Moderators don't see who flagged, since they write posts too. They see each flag's reason, its note, the version that it's about and whether it's their own, with no name, time, record or weight. Under the note, the flag's form says "Don't sign it. Moderators write posts too."
- A case's rounded weight is shown as "under 50", "50+", "100+" and so on. Members see their own record and weights exactly.
- A moderator may rule on a post that they flagged. That's how they remove abuse on sight, and with only two of them a case could otherwise be stuck.
- Before they keep an edit, a moderator is told how many flags that would reject, and a reversal's form shows their text.
- The chance to repair a hidden post lasts until a moderator rules. A post that's been removed can't be repaired.

### Topics and posts
- In the list of topics and in search, a reply that's deleted, removed or swept counts for nothing: not toward a topic's number of replies, its time or its place. A hidden reply counts, and a topic with none that count goes by its first post. Such a topic is only listed for someone who can read that post, and for nobody while it's swept.
- A topic's title is part of its first post, and is hidden with it. Search looks at each topic's title and first post, and a topic opens from its excerpt as well as its title.
- A deleted post shows as deleted whatever has been ruled, and keeps its place among its topic's pages.
- The limit of 200 posts in a day counts topics, replies and any that have been deleted. The day ends at midnight UTC.
- A title has up to 120 characters, a post 5,000 and a note 500.

### Names and blank text
- Nobody can join or be invited as "Former member", or with a name that another member has, whatever its case or spacing. An admin whom a start adds is called Admin, or else the first of Admin 2, Admin 3 and so on that's free.
- While an account is disabled, ordinary members get "Former member" wherever they'd get its name, and moderators get the name.
- Wherever blank text is refused or spacing is ignored, Unicode's default-ignorable characters are left out, and any Unicode whitespace or the blank Braille cell (U+2800) is a space. That covers titles, posts, notes, names and search. Text is saved as typed.
- A blank text that's already saved stays, but an edit of such a post has to fill it in.

### Quotes
- A member who can reply in a topic can quote any of its visible posts, including their own. A reply has one quote at most, and needs words of its own. The quote doesn't count toward its 5,000 characters.
- The chosen quote stays in the form from one page of the topic to another, but not through a reload. If the reply is refused for its quote, as when even the post's title has changed, the writer keeps what they typed, and can quote the post again or drop the quote.
- A quote is shown above its reply's text, in the topic and in any case about that reply, but not in My posts or on a member's page. It links to its post, and never has a title, or that post's own quote.
- It says "Edited since" while any of the post's body is different, even in spacing. If a reader doesn't get its words, it says why in place of the words and that mark.

### A member's page
- Moderators reach it from a post, a case or People. It lists the member's posts, newest first and 20 to a page, each with its standing, and its text unless it's deleted. It lists every suspension, lifting, sweep and restoring, with who did it, when, and the note.
- A case's screen says how many of its author's other posts are swept or have a flag that stands upheld. That includes deleted posts, and counts each post once.
- The member is shown the note of a suspension or a sweep, but not who wrote it. Only moderators see the note of a lifting or a restoring.

### Suspending
- A suspension lasts 1, 7 or 30 days, of 24 hours each. A new one replaces the one in force, even if it's shorter. Lifting is refused if it has ended, or has been replaced since the moderator looked.
- A suspended member isn't offered what they can't do, and every screen shows them the note and when it ends. People shows who's suspended.
- A suspension goes on if its member is made a moderator. It doesn't stop them from moderating.

### Sweeping and restoring
- A sweep goes by when each post was first written, whenever it was last edited: in the last 24 hours, the last 7 days, or ever.
- The moderator is told first how many posts and waiting cases it would take. It's refused if either number has changed since, or if it would take nothing.
- Only a restoring ends a sweep, for one post or for all that it still holds. A post is held only by the sweep that took it, so a later one that left it out doesn't keep it removed.
- Flags that were waiting on a swept post don't count among their flagger's 20, and their cases aren't listed among the rulings. A reversal doesn't reach them, even if it clears a text that the sweep would then have left out.
- The author sees the sweep's note on each post that isn't deleted, and nothing of its waiting cases. A sweep or a restoring adds nothing to the count on My posts.
