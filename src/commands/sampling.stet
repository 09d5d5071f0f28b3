// The command `sample`.
import cores
import io
import system { Setting }
import ../sample { Specimen }
import ./options { SampleOptions, Width }
import ./outputs

pub fn write_sample(options: SampleOptions, out: Setting) {
  outputs.check_way_to(out)
  outputs.saving(() => fill_folder("{out}", options.width))
}

fn fill_folder(folder: Path, width: Width) {
  io.make_folders(folder)
  if not io.list_names(folder).is_empty() { fail io.error(folder, :not_empty) }
  io.make_folders("{folder}/scan")
  specimen = Specimen(width)
  _ = cores.map(List.filled_by(specimen.depth, z => z), z => {
    io.save("{folder}/scan/slice-{z}.pgm", specimen.slice_file(z), durable: false)
  })

  io.save("{folder}/bone.txt", sample.bone_table)
  io.save("{folder}/ghost.txt", sample.ghost_table)
}
