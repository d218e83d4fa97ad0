package beds

import (
	"bytes"
	"encoding/json"
	"fmt"
	"io"
	"strconv"
)

// MarshalJSON saves a restriction as "one group", "mixed", or {"Only":3} with its group's number.
func (r Restriction) MarshalJSON() ([]byte, error) {
	switch {
	case r.isMixed:
		return []byte(`"mixed"`), nil
	case r.isKept:
		return fmt.Appendf(nil, `{"Only":%d}`, r.group), nil
	default:
		return []byte(`"one group"`), nil
	}
}

// UnmarshalJSON loads what MarshalJSON saves, and null as OneGroup(). Anything else is an error,
// since a guess could put a patient in a room that isn't for them.
func (r *Restriction) UnmarshalJSON(text []byte) error {
	tokens, err := tokensOf(text)
	if err != nil {
		return fmt.Errorf("beds: a restriction isn't JSON: %w", err)
	}
	switch {
	case len(tokens) == 1 && (tokens[0] == nil || tokens[0] == "one group"):
		*r = OneGroup()
		return nil
	case len(tokens) == 1 && tokens[0] == "mixed":
		*r = Mixed()
		return nil
	case len(tokens) == 4 && tokens[0] == json.Delim('{') && tokens[1] == "Only":
		number, _ := tokens[2].(json.Number)
		if group, err := strconv.Atoi(string(number)); err == nil {
			*r = Only(group)
			return nil
		}
	}
	return fmt.Errorf(`beds: a restriction is %s, but must be "one group", "mixed" or like {"Only":3}`, text)
}

// tokensOf reads JSON exactly. Decoding to a struct would ignore a key's case, and any repeat of it.
func tokensOf(text []byte) (tokens []json.Token, err error) {
	decoder := json.NewDecoder(bytes.NewReader(text))
	decoder.UseNumber()
	for {
		token, err := decoder.Token()
		if err == io.EOF {
			return tokens, nil
		} else if err != nil {
			return nil, err
		}
		tokens = append(tokens, token)
	}
}
