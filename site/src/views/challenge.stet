// The screen of a friend's challenge, which is kept in the album once it has been opened.
import ./puzzle { Puzzle }
import ../rules/codes { encode }
import ../rules/links { Challenge }
import ../rules/names { Name, challenge_title }
import ../state/album
import ../state/records

pub view SentChallenge(sent: Challenge, on.gone) {
  live entry = album.entry(:challenge(encode(sent.lineup)), may_be_new: true, first_name: sent.name)
  live record = records.challenge_record(@entry, sent.lineup)
  live name: Name = if sent.name.is_empty() { @entry.label?.name else "" } else { sent.name }

  // Opening a link counts as a save, so it brings the challenge into the album.
  task open {
    @entry.prepare_to_save()
    if not @entry.is_gone and not sent.name.is_empty() { @entry.set_name(sent.name) }
  }

  task leave {
    run while @entry.is_gone

    on.gone()
  }

  if not @entry.is_gone {
    <Puzzle
      title={challenge_title(@name)}
      tip="Someone made this picture from these very shapes. Can you?"
      solution={sent.lineup}
      work_key={@entry.work_key}
      entry={@entry}
      best={@record.lineup}
      next={none}
      on.raced={@record.enter(value)}
    />
  }
}
