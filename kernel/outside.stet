// The kernel's only way to the world, with a record for proofs of all that the world has been told.

import ./world { Answer, World }

pub spec type Contact = asked([u8]) | shown([u8]) | submitted([u8])

pub type Outside<W: World> {
  world: W,
  pub readonly told: ProofOnly<List<Contact>> = proof_only([]),
}

pub fn Outside.new(take world: W) -> Outside<W> { Outside { world } }
pub fn Outside.into_world(take self) -> W { take @world }

pub fn Outside.ask(edit self, file: Str, now: Duration) -> Answer {
  @told = proof_only(@told + [:asked(file)])
  @world.version_of(file, now)
}

pub fn Outside.show(edit self, line: Str, now: Duration) {
  @told = proof_only(@told + [:shown(line)])
  @world.show(line, now)
}

pub fn Outside.submit(edit self, order: Str, now: Duration) -> Answer {
  @told = proof_only(@told + [:submitted(order)])
  @world.submit(order, now)
}
