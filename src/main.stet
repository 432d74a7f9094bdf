import cli
import csv
import io
import json
import system
import time { Date }
import ./codes
import ./manifests { Manifest }
import ./notations { Notation }
import ./reports
import ./rules
import ./scans { Scan }
import ./text_report

// Reconciles a supplier's list of serialized packs with the receiving scans.
// Exits with 0 if the delivery is settled, 1 if it needs more work, and 2 if there's no report.
data Options {
  manifest: cli.File,      // the supplier's pallets, cases and packs, as JSON
  scan_files: ScanFiles,   // CSV with the columns scan, code and found_in
  as_json: Bool,           // print the report as JSON
  gs1: Bool,               // read every code as a GS1 barcode
  good_until: GoodUntil?,  // list the packs that expire before this day, or have no date
  totals: Bool,            // add up the packs by product and lot
}
  where gs1 or good_until is none, "--good-until needs --gs1",
    gs1 or not totals, "--totals needs --gs1"

Options is cli.Cli {
  manifest as "MANIFEST",
  scan_files as "SCANS",
  as_json as "--json",
  good_until as "--good-until YYYY-MM-DD"
}

type ScanFiles = List<cli.File> where it.size > 0

// No barcode has a date outside these years, so any other day is a slip.
type GoodUntil = Date where 2000 <= it.year <= 2099, "the year must be from 2000 to 2099"

data InvalidFile { name: Text, reason: Text }

// The library escapes names for a log, as `\xhh`, and main would escape those escapes, so they're
// undone here. `%hh` stands for a byte in the same way, and has a decoder already, so each `\x` is
// turned into a `%`. A name's own percent signs are encoded first, so that they come back as they
// were. If the decoding fails, the library's message is still better than none.
fn json_reason(cause: json.Error) -> Text {
  logged: Text = "{cause}"
  logged.replace("%", "%25").replace("\\x", "%").percent_decode() else logged
}

fn read_manifest(file: cli.File, notation: Notation) -> Manifest {
  claim if succeeds { result.notation == notation }
  claim if succeeds {
    any io.read(path, _) returned source { path == file.path() and result.is_read_from(source) }
  }

  manifests.parse(io.read(file.path()), notation) catch e {
    reason = match e {
      io.Error(cause) => "{cause.reason}"
      json.Error(cause) => json_reason(cause)
      manifests.Problem(problem) => problem.message()
    }

    fail InvalidFile { name: file.text(), reason }
  }
}

fn read_scans(file: cli.File, manifest: Manifest) -> List<Scan> {
  claim if succeeds {
    any io.read_text(path, _) returned text {
      path == file.path() and scans.are_read_from(result, text, manifest.notation)
    }
  }

  scans.parse(io.read_text(file.path()), manifest) catch e {
    reason = match e {
      io.Error(cause) => "{cause.reason}"
      csv.ParseError(cause) => "line {cause.line}: {cause.kind.message()}"
      scans.InvalidRow(row) => "line {row.line}: {row.problem.message()}"
    }

    fail InvalidFile { name: file.text(), reason }
  }
}

fn read_all_scans(files: [cli.File], manifest: Manifest) -> List<Scan> {
  // No row of any file is dropped, and no scan comes from anywhere else.
  claim if succeeds {
    every file in files {
      any read_scans(opened, _) returned rows {
        identical(opened, file) and every row in rows { result.has(row) }
      }
    }
  }

  claim if succeeds {
    every scan in result {
      any read_scans(_, _) returned rows { rows.has(scan) }
    }
  }

  claim before read_scans(opened, declared) {
    identical(declared, manifest) and any file in files { identical(opened, file) }
  }

  var all = List<Scan>()
  for file in files { all.append(read_scans(file, manifest)) }
  all
}

// Returns whether the delivery is settled.
fn run(options: Options) -> Bool {
  // The report is built from the manifest that was named, and from the rows of all the scan files.
  claim before reports.build(declared, _, _, _) {
    any read_manifest(file, _) returned found {
      identical(file, options.manifest) and identical(found, declared)
    }
  }

  claim before reports.build(_, scanned, _, _) {
    any read_all_scans(files, _) returned found {
      identical(files, options.scan_files) and found == scanned
    }
  }

  // Every file is read as barcodes with --gs1, and none is without it.
  claim before reports.build(declared, _, _, _) { (declared.notation == :gs1) == options.gs1 }
  claim before read_all_scans(_, declared) { (declared.notation == :gs1) == options.gs1 }

  claim before reports.build(declared, scanned, _, _) {
    every scan in scanned { scan.fits(declared) }
  }

  claim before reports.build(declared, _, _, _) { declared.case_of.size > 0 }
  claim before reports.build(_, _, day, _) { day == options.good_until }
  claim before reports.build(_, _, day, _) {
    if day is some(date) { 2000 <= date.year <= 2099 }
  }

  claim before reports.build(_, _, _, with_totals) { with_totals == options.totals }
  claim reports.build.calls.size <= 1
  claim if succeeds {
    any reports.build(declared, scanned, _, _) returned _ {
      result == rules.is_settled(declared, scanned, options.good_until)
    }
  }

  claim if succeeds { io.write_stdout returned _ }

  manifest = read_manifest(options.manifest, if options.gs1 { :gs1 } else { :plain })
  all_scans = read_all_scans(options.scan_files, manifest)
  report = reports.build(manifest, all_scans, options.good_until, options.totals)
  output = if options.as_json {
    "{json.encode(report)}\n"
  } else {
    text_report.render(report, manifest)
  }

  io.write_stdout(output)
  report.is_settled()
}

fn main() -> u8 {
  // A command line that isn't --help or a mistake is run, and the exit code says how that ended.
  claim run called or cli.read failed _
  claim before run(given) {
    any cli.read<Options>(_) returned asked { identical(given, asked) }
  }

  claim run.calls.size <= 1
  claim if run called { (result == 0) == (run returned true) }
  claim if run called { (result == 1) == (run returned false) }
  claim if run failed _ { result == 2 }

  // A second --good-until would silently replace the first. Flags can still be repeated.
  options = cli.read<Options>("sealed-cases", reject_repeats: true) catch e { return cli.report(e) }
  is_settled = run(options) catch e {
    message = match e {
      InvalidFile(file) => "{file.name}: {codes.escape(file.reason)}"
      io.Error(cause) => "the report is incomplete: {cause.reason}"
    }

    return io.report(2, "sealed-cases: {system.unquoted_line(message)}")
  }

  if is_settled { 0 } else { 1 }
}
