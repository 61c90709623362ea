//! Calls the library as a review tool would.

use std::time::{Duration, Instant};

use stet_outliner::{Numbering, Options, Outliner, Piece, Problem};

fn outline<'a>(chunks: impl IntoIterator<Item = &'a str>, options: &Options) -> Vec<Piece> {
    let mut outliner = Outliner::new(options).unwrap();
    let mut pieces = Vec::new();
    for chunk in chunks {
        pieces.extend(outliner.push(chunk).unwrap());
    }

    pieces.extend(outliner.finish().unwrap());
    pieces
}

fn joined(pieces: &[Piece]) -> String {
    pieces.iter().map(|piece| piece.text.as_str()).collect()
}

#[test]
fn pieces_join_to_the_text_when_it_is_pushed_a_character_at_a_time() {
    let text = "Bail à loyer\r\n1. Loyer\r\n(a) 900 €.\r\n2. Durée";
    let pieces = outline(text.split_inclusive(|_| true), &Options::with_defaults());
    assert_eq!(joined(&pieces), text);
    assert_eq!(pieces, outline([text], &Options::with_defaults()));
    assert_eq!(pieces[2].citation().unwrap(), "1(a)");
}

#[test]
fn a_later_label_settles_the_numbering() {
    for (next, numbering) in [("(j)", Numbering::LowerLetters), ("(ii)", Numbering::LowerRoman)] {
        let pieces = outline(["(h) Rent.\n(i) Tax.\n", next], &Options::with_defaults());
        assert_eq!(pieces[1].path.last().unwrap().numbering, numbering);
        assert!(!pieces[1].is_uncertain);
    }
}

#[test]
fn a_choice_without_lookahead_is_uncertain() {
    let options = Options { lookahead: 0, ..Options::with_defaults() };
    let pieces = outline(["(h) Rent.\n(i) Tax.\n(j) Fees.\n"], &options);
    let marks: Vec<bool> = pieces.iter().map(|piece| piece.is_uncertain).collect();
    assert_eq!(marks, [false, true, false]);
}

#[test]
fn a_warning_is_both_data_and_a_message() {
    let pieces = outline(["1. Rent.\n3. Term.\n"], &Options::with_defaults());
    assert_eq!(pieces[1].warnings[0].problem, Problem::SkippedAfter("1.".into()));
    assert_eq!(pieces[1].warnings[0].to_string(), "line 2: 3. skips a number after 1.");
}

#[test]
fn a_contract_of_ten_megabytes_streams_through() {
    let mut text = String::new();
    for section in 1..=950 {
        text += &format!("{section}. Title\n");
        for clause in 1..=10 {
            text += &format!("{section}.{clause} Caption\n");
            for letter in 'a'..='k' {
                text += &format!("({letter}) The Tenant shall pay, as set out in clause\n");
                text += "4.2 of this Lease, for:\n(i) rates; and\n(ii) taxes.\n";
            }
        }
    }

    let mut outliner = Outliner::new(&Options::with_defaults()).unwrap();
    let mut pieces = Vec::new();
    for chunk in text.as_bytes().chunks(4096) {
        pieces.extend(outliner.push(std::str::from_utf8(chunk).unwrap()).unwrap());
    }

    let last_few = outliner.finish().unwrap();
    assert!(last_few.len() < 5);
    pieces.extend(last_few);

    assert!(text.len() > 10_000_000);
    assert!(joined(&pieces) == text);
    assert_eq!(pieces.len(), 950 * (1 + 10 * (1 + 11 * 3)));
    assert!(pieces.iter().all(|piece| piece.warnings.is_empty() && !piece.is_uncertain));
    assert_eq!(pieces.last().unwrap().citation().unwrap(), "950.10(k)(ii)");
}

// In all but the first, every definition waits for the last label to settle what its clause is.
#[test]
fn a_clause_of_100_000_definitions_takes_seconds() {
    let pair = |n| format!("\"Term {n}\" means a thing.\n\"Fee {n}\" £5.\n");
    let definitions: String = (0..50_000).map(pair).collect();
    for (before, after, clause) in [
        ("1. Definitions", "2. Rent", "1"),
        ("(h) Rent\n(i) Definitions", "(j) Tax", "(i)"),
        ("1.1 Definitions\nExhibit A", "1.2 Rent", "1.1"),
    ] {
        let text = format!("{before}\n{definitions}Term: a year.\n“Fee 0” £6.\n{after}\n");
        let start = Instant::now();
        let pieces = outline(text.split_inclusive('\n'), &Options::with_defaults());
        assert!(start.elapsed() < Duration::from_secs(10));

        assert!(joined(&pieces) == text && !pieces.iter().any(|piece| piece.is_uncertain));
        let is_term = |piece: &&Piece| piece.path.last().unwrap().numbering == Numbering::Term;
        let terms: Vec<&Piece> = pieces.iter().filter(is_term).collect();
        assert_eq!(terms.len(), 100_002);
        assert_eq!(terms[100_001].citation().unwrap(), format!("{clause}, “Fee 0”"));
        assert_eq!(terms[100_001].warnings[0].problem, Problem::AlreadyDefined(terms[1].line));
    }
}

// Every one of these markers is in doubt, so each is searched as far as the limits allow. It takes
// about 10 seconds, and the bound leaves room for a slow machine.
#[test]
fn very_ambiguous_text_takes_seconds_and_not_minutes() {
    let lines = "words and\n(i) more words or\n(a) more and\n(1) x and\n(A) y and\n";
    let text = format!("1. A\n{}", lines.repeat(500));

    let start = Instant::now();
    let pieces = outline(text.split_inclusive('\n'), &Options::with_defaults());
    assert!(start.elapsed() < Duration::from_secs(90));
    assert!(joined(&pieces) == text);
    assert!(pieces[0].is_uncertain);
}

#[test]
fn every_clause_may_have_26_inserted_ones() {
    let letters = || [String::new()].into_iter().chain(('A'..='Z').map(String::from));
    let mut text = String::new();
    for clause in (1..=150).flat_map(|number| letters().map(move |end| format!("{number}{end}"))) {
        text += &format!("{clause}. Title\n");
        text.extend(letters().map(|end| format!("{clause}.1{end} Text.\n")));
    }

    let pieces = outline(text.split_inclusive('\n'), &Options::with_defaults());
    assert!(joined(&pieces) == text);
    assert_eq!(pieces.len(), 150 * 27 * 28);
    assert!(pieces.iter().all(|piece| piece.warnings.is_empty() && !piece.is_uncertain));

    let last = pieces.last().unwrap();
    assert_eq!(last.citation().unwrap(), "150Z.1Z");
    assert_eq!(last.path[0].text, "150Z.");
    assert_eq!(last.path[1].numbers, [150, 1]);
}

#[test]
fn a_sentence_of_100_000_lines_ends_a_table_of_contents() {
    let line = "the Tenant shall pay the rent on each quarter day and\n";
    let text = format!("Contents\nRent 1\n1. {}no more.\n2. Term\n", line.repeat(100_000));

    let start = Instant::now();
    let pieces = outline(text.split_inclusive('\n'), &Options::with_defaults());
    assert!(start.elapsed() < Duration::from_secs(30));
    assert!(joined(&pieces) == text);
    assert_eq!(pieces.iter().map(|piece| piece.line).collect::<Vec<_>>(), [1, 3, 100_004]);
}

#[test]
fn every_clause_may_mention_as_many_others_as_the_lookahead_allows() {
    let run = "Clause 7 Fees; and\n".repeat(31) + "Part B Rent.\n";
    let text: String = (1..=998).map(|clause| format!("{clause}. Title\n{run}")).collect();

    let start = Instant::now();
    let pieces = outline(text.split_inclusive('\n').chain(["999. Law"]), &Options::with_defaults());
    assert!(start.elapsed() < Duration::from_secs(30));
    assert!(pieces.len() == 999 && !pieces.iter().any(|piece| piece.is_uncertain));
    assert!(pieces[..998].iter().all(|piece| piece.warnings.len() == 32));
}
