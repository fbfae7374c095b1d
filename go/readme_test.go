package headlines

import (
	"os"
	"os/exec"
	"path/filepath"
	"regexp"
	"testing"
)

func TestReadmeExampleRunsAsShown(t *testing.T) {
	example := regexp.MustCompile("(?s)prints `([^`]+)`.\n\n```go\n(.*?)```")
	found := example.FindSubmatch(must(os.ReadFile("../README.md")))
	if found == nil {
		t.Fatal("README.md has no example that says what it prints")
	}
	printed, source := found[1], found[2]

	program := filepath.Join(t.TempDir(), "main.go")
	expect(t, os.WriteFile(program, source, 0o644), nil)
	command := exec.Command("go", "run", program)
	command.Stderr = os.Stderr
	expect(t, string(must(command.Output())), string(printed)+"\n")
}
