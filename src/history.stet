// Replays a store's records, to rebuild the engine and the kept deals.
import bytes
import error
import ./engine { Engine, OlderSignings }
import ./kept_deal { KeptDeal, Update, apply }
import ./record { Record }
import ./register { Accepted }

// What the records that have been read so far add up to.
pub data History {
  engine: Engine = Engine.new(),
  kept_deals: Map<Text, KeptDeal> = Map(),
  record_count: Int = 0,
  had_tally: Bool = false,
  older_signings: OlderSignings = OlderSignings.new(),
}

// Returns whether the record can be read, and fits those before it.
pub fn History.replay(edit self, saved: [u8]) -> Bool {
  record = bytes.try_decode<Record>(saved) else return false
  @record_count += 1
  match take record {
    :branches(branches) => return @engine.restore_branches(branches)
    :signing(name, changes) => return @replay_signing(name, changes)
    :older_signing(name, changes) => {
      numbered = @older_signings.add(changes)
      return @replay_signing(name, numbered)
    }
    :update(name, update) => return @replay_update(name, update)
    :tally_made => @had_tally = true
  }

  true
}

fn History.replay_signing(edit self, deal: Text, changes: [Accepted]) -> Bool {
  @kept_deals.swap_remove(deal)
  @engine.restore_signed_deal(deal, changes)
}

fn History.replay_update(edit self, deal: Text, update: Update) -> Bool {
  @older_signings.note_steps(update, before: @kept_deals.get(deal))
  apply(edit @kept_deals, deal, update)
}

// Gives the engine the deals that are still kept after the last record. It can't have them sooner,
// since the log doesn't say when a wait ended, if that was for a deal that wasn't kept.
pub fn History.finish(edit self) {
  @older_signings.number_grants(edit @engine, @kept_deals)
  if not @engine.restore_kept_deals(@kept_deals) {
    fail error.other("the store is damaged: its kept deals don't fit together")
  }
}
