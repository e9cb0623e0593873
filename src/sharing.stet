// Which documents are meant for reviewers. share.txt lists them, and everything else is withheld.
import glob
import ./refusal { Refusal }

pub const share_file = "share.txt"

// `*` stops at a slash, so `*.pdf` doesn't reach into a subfolder such as private/.
const matching = glob.Options { is_path: true, literal_leading_dot: true, ignore_case: true }

pub type ShareList { patterns: List<glob.Pattern> }

pub fn ShareList.parse(text: Str) -> ShareList {
  var patterns = List<glob.Pattern>()
  for index, untrimmed in text.lines() {
    line = untrimmed.trim()
    if line.is_empty() or line.starts_with("#") { continue }

    place = "{share_file}, line {index + 1}"
    if line.starts_with("!") {
      fail Refusal("{place}: a line can't exclude a document. List only those to share")
    }

    // Without the ./ a bare name would also match in every subfolder.
    pattern = glob.Pattern.read("./{line.trim_prefix("./")}", matching) catch e {
      fail Refusal("{place}: {e.kind.message}")
    }

    patterns.push(pattern)
  }

  ShareList { patterns }
}

// `path` is relative to an application's folder.
pub fn ShareList.shares(self, path: Str) -> Bool { @patterns.any(pattern => pattern.allows(path)) }

// The SHA-256 of a file's contents, in hex.
pub type Digest = Text

// All empty files are alike, so none shows where it came from.
pub const empty_digest = "e3b0c44298fc1c149afbf4c8996fb92427ae41e4649b934ca495991b7852b855"

// The files in one application's folder, by their paths in it.
pub data Documents { shared: Map<Text, Digest> = Map(), withheld: List<Text> = [] }

// By application.
pub type Library = Map<Text, Documents>

// Each set of identical shared documents that spans just two applications, as paths in
// applications/. The same contents in three or more are taken for a standard form.
pub fn possibly_misfiled(library: Library) -> List<List<Text>> {
  var paths = Map<Digest, List<Text>>(), applications = Map<Digest, Set<Text>>()
  for application, documents in library {
    for document, digest in documents.shared {
      paths.get_or_insert(digest, []).push("{application}/{document}")
      applications.get_or_insert(digest, Set()).add(application)
    }
  }

  paths.filter((digest, _) => digest != empty_digest and applications[digest].size == 2).values()
}
