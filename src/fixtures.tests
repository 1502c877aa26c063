// Helpers that several modules' tests share.
import json
import ./clock { Instant }
import ./policy { Policy, Tables }

pub const policy_json: Str = embed "../examples/policy.json"

pub fn policy_from(text: Str) -> Policy { Policy.new(json.decode_strict<Tables>(text)) }

pub fn pacific() -> Policy { policy_from(policy_json) }

pub fn instant(text: Str) -> Instant { Instant.read(text) else panic("not a time") }
