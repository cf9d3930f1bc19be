// Judges a function's answers, and finds the conventions that explain them.

import ./conventions { Convention }
import ./splits { Split }
import ./suspects { Job }
import ./verdicts { Observation }
import ./wording

pub type Report {
  pub readonly job: Job,
  pub readonly claimed: Convention,
  pub readonly ellipsis: Text,  // It's empty unless a truncation was checked with one.

  // Every answer, in the order that they were given.
  pub readonly observations: List<Observation>,

  // Each convention that predicts all of the answers. It's empty if the function passed, and also
  // if its answers are wrong in some other way. This isn't the order that they're printed in.
  pub readonly diagnoses: List<Convention>,
}
  // A diagnosis is given only if it predicts every answer.
  claim every diagnosis in @diagnoses {
    every observation in @observations { observation.fits(diagnosis) }
  }

  // If any answer is wrong, no convention that fits is left out, in its simplest form.
  claim if any observation in @observations { not observation.fits(@claimed) } {
    every convention: Convention {
      if @job.simplest(convention, @ellipsis) == convention
          and every observation in @observations { observation.fits(convention) } {
        @diagnoses.has(convention)
      }
    }
  }

  // Nor is one that isn't in its simplest form: that form is listed for it.
  claim every convention: Convention {
    if any observation in @observations { not observation.fits(@claimed) }
        and predicts_all(convention, @observations) {
      @diagnoses.has(@job.simplest(convention, @ellipsis))
    }
  }

  // A function that does what it claims isn't accused of anything.
  claim if every observation in @observations { observation.fits(@claimed) } {
    @diagnoses.is_empty()
  }

spec fn predicts_all(convention: Convention, observations: [Observation]) -> Bool {
  every observation in observations {
    observation.fits(convention) returns _ and observation.fits(convention)
  }
}

Report is Shown {
  fn text(self) -> Text { wording.describe(self) }
}

pub fn judge(
  job: Job,
  claimed: Convention,
  ellipsis: Str,
  take observations: List<Observation>,
) -> Report {
  require observations.all(observation => job.asks(observation.question))
  require observations.all(observation => observation.ellipsis == ellipsis)
  claim result.job == job and result.claimed == claimed and result.observations == old observations
  claim result.ellipsis == ellipsis

  diagnoses = if fits_all(claimed, observations) {
    List<Convention>()
  } else {
    job.suspects(ellipsis).filter(suspect => fits_all(suspect, observations))
  }

  prove every convention: Convention {
    if not fits_all(claimed, observations) and predicts_all(convention, observations) {
      diagnoses.has(job.simplest(convention, ellipsis))
    }
  } by {
    suspects.simplest_is_final(job, convention, ellipsis)
    simplest_fits_all(job, convention, ellipsis, observations)
  }

  Report { job, claimed, ellipsis, observations, diagnoses }
}

fn fits_all(convention: Convention, observations: [Observation]) -> Bool {
  observations.all(observation => observation.fits(convention))
}

proof fn simplest_fits_all(
  job: Job,
  convention: Convention,
  ellipsis: Str,
  observations: [Observation],
) {
  require every observation in observations { job.asks(observation.question) }
  require every observation in observations { observation.ellipsis == ellipsis }
  require predicts_all(convention, observations)
  claim if fits_all(job.simplest(convention, ellipsis), observations) returns all_fit { all_fit }

  prove every observation in observations {
    if observation.fits(job.simplest(convention, ellipsis)) returns fits { fits }
  } by {
    suspects.simplest_fits_alike(job, convention, observation)
  }
}

// Returns true if every answer is one that the claimed convention allows.
pub fn Report.passed(self) -> Bool {
  claim result == every observation in @observations { observation.fits(@claimed) }

  fits_all(@claimed, @observations)
}

pub fn Report.wrong_answers(self) -> List<Observation> {
  claim every observation in @observations { observation.fits(@claimed) or result.has(observation) }
  claim every observation in result {
    @observations.has(observation) and not observation.fits(@claimed)
  }

  @observations.filter(observation => not observation.fits(@claimed))
}

// Returns the characters that an answer splits. A piece has the splits of every diagnosis, though
// the function may have made only some of them. In a report that passes, the claim allows each.
pub fn Report.splits_in(self, observation: Observation) -> List<Split> {
  // Every broken piece is reported as a split inside a code point.
  claim if observation.kept_part() is :piece(bytes)
      and (bytes.utf8() is none
        or (bytes.contains("\u{fffd}") and not observation.probe.text.contains("\u{fffd}"))) {
    result.any(split => split.is_inside_code_point)
  }

  splits.in_answer(@claimed, @diagnoses, observation)
}

// Returns each way that a character was split by any answer, in the order that they were seen.
pub fn Report.splits(self) -> List<Split> {
  claim every observation in @observations {
    every split in @splits_in(observation) { result.has(split) }
  }

  found = @observations.flat_map(observation => @splits_in(observation))
  prove every observation in @observations {
    every split in @splits_in(observation) { found.has(split) }
  }

  Set.of(found).keys()
}
