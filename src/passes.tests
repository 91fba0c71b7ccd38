import ./samples { strict }

// Returns a patch that has just its labels.
pub fn patch_for(band: Band, method: Method) -> BandPatch {
  BandPatch { band, limits: strict, method, pieces: [] }
}
