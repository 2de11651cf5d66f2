// What councilors say on being won over. It gives nothing away about their votes.
import ./cast { Councilor }

pub fn quip(who: Councilor, motions_so_far: Size) -> Text {
  lines = repertoire(who)
  lines[motions_so_far % lines.size]
}

table repertoire(who: Councilor) -> List<Text> {
  :ashby => ["Capital notion!", "What? Who? Aye!", "Sound the advance!", "I was not asleep."]
  :bloom => ["Oh, how lovely.", "If it helps the begonias.", "Go on then, dear.", "My marrows agree."]
  :crumb => ["My vote is vital, of course.", "It was my idea, really.", "History will thank me.", "Is the press here?"]
  :dunn  => ["Amen to that.", "It isn’t quite a sin.", "I feel a sermon coming.", "Heaven help us. Aye."]
  :eze   => ["One supposes so.", "How amusing. Very well.", "You may thank me later.", "Just this once."]
  :finch => ["Aye aye!", "Full steam ahead!", "I’ve sailed on worse.", "Pipe me aboard."]
  :gupta => ["If nobody minds.", "I’ve read the appendix.", "It’s long overdue.", "Quietly in favor."]
}
