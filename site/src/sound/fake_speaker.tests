// A speaker that makes no sound. A test reads what was played from the port's calls.
import ./speaker { Speaker }
import ./synth { Sound }

pub data FakeSpeaker { lag: F64 = 0.0 }

pub FakeSpeaker is Speaker {
  fn switch_on(self) -> Speaker.switch_on { :on }
  fn time(self) -> F64 { F64(Clock.now().ms() % 1_000_000) / 1000.0 }
  fn delay(self) -> F64 { @lag }
  fn play(self, _sound: Sound, _at: F64) {}
  fn hush(self) {}
}
