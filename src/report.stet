// Everything that the command has to say, whichever format it's written in.
import ./drawing { Drawing }
import ./keyboard { Keyboard }
import ./regions { Region, ScreenSize }

pub data Report { size: ScreenSize, regions: List<Region>, keyboard: Keyboard }

pub fn Report.new(drawing: Drawing, size: ScreenSize) -> Report {
  Report { size, regions: regions.scale(drawing.picture, size), keyboard: drawing.keyboard }
}
