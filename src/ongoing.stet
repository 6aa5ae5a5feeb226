// An exchange that's under way, and the stages that it goes through.
import ./exchange { Exchange }

// A frame is only `deciding` for part of the microsecond in which it ends.
pub type Stage = sending | deciding | gap | answering | waiting

pub data Ongoing {
  exchange: Exchange,
  stage: Stage = :sending,
  was_clear: Bool = false,  // Its frame's signal survived, though the receiver may take another.
}

pub spec fn Ongoing.is_in_air(self) -> Bool { @stage is :sending | :answering }

// Whether its receiver has chosen to answer.
pub spec fn Ongoing.is_answered(self) -> Bool {
  @stage is :gap | :answering or @exchange.answer_reception is not none
}

// Whether its times are in order, and what has been received fits its stage.
pub spec fn Ongoing.is_in_order(self) -> Bool {
  @exchange.is_in_order()
    and (@stage is :sending | :deciding) == (@exchange.frame_reception is none)
    and (@stage is :waiting or @exchange.answer_reception is none)
    and if @exchange.frame_reception is some(:decoded) {
      @is_answered() or @exchange.frame.kind is :rts
    } else {
      not @is_answered()
    }
}

// Whether its stage is the one that it has at this time.
pub spec fn Ongoing.is_current(self, time: Int) -> Bool {
  // Then it's in the air exactly during its frame and its answer. Data is answered if it arrived.
  claim if result and @is_in_order() {
    is_frame_time = @exchange.start <= time < @exchange.frame_end
    is_answer_time = @exchange.answer_start <= time < @exchange.answer_end
    has_answer = @exchange.frame_reception is some(:decoded)
      and (@exchange.frame.kind is not :rts or @is_answered())
    @is_in_air() == (is_frame_time or (is_answer_time and has_answer))
  }

  match @stage {
    :sending => @exchange.start <= time < @exchange.frame_end
    :deciding => false
    :gap => @exchange.frame_end <= time < @exchange.answer_start
    :answering => @exchange.answer_start <= time < @exchange.answer_end
    :waiting if @is_answered() => @exchange.answer_end <= time < @exchange.end
    :waiting => @exchange.frame_end <= time < @exchange.end
  }
}

pub fn Ongoing.stage_end(self) -> Int {
  match @stage {
    :sending | :deciding => @exchange.frame_end
    :gap => @exchange.answer_start
    :answering => @exchange.answer_end
    :waiting => @exchange.end
  }
}

pub fn Ongoing.transmitter(self) -> Int? {
  match @stage {
    :sending => @exchange.frame.sender
    :answering => @exchange.frame.receiver
    :deciding | :gap | :waiting => none
  }
}

// These say how far `Channel.advance` has got with an exchange whose stage ends at `now`.
pub spec fn Ongoing.is_due(self, now: Int) -> Bool { now == @stage_end() }

pub spec fn Ongoing.must_decide(self, now: Int) -> Bool {
  @stage is :deciding and @exchange.frame_end == now
}

pub spec fn Ongoing.is_settled(self, now: Int) -> Bool {
  @is_current(now) or @is_over(now) or @must_answer(now)
}

pub spec fn Ongoing.is_over(self, now: Int) -> Bool { @exchange.end == now and @stage is :waiting }

pub spec fn Ongoing.must_answer(self, now: Int) -> Bool {
  @stage is :gap and @exchange.answer_start == now
}
