// Why a ring's smaller part is no more than half of the globe.
part of ring

proof fn stays_within_half(contour: Contour, role: Role) {
  require contour.shape is not :flat_map(_)

  spec meaning = meaning_of(:either_way, role, enclosed_by(contour))

  claim enclosed_by(contour) == :everything
    or is_at_most_half(
      F64(meaning.sign) * less_globes(contour.area, meaning.globes),
      contour.area_error,
    )
}
