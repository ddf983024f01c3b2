// The refusal that the game and the routes share.
import error

// For a request that's well formed, but against the rules of the game. Every 422 is made here.
pub fn against_rules(reason: error.Sentence, code: error.Sentence) -> error.Error {
  error.new(422, reason, code)
}
