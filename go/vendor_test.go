package headlines

import (
	"os"
	"os/exec"
	"path/filepath"
	"testing"
	"testing/fstest"
)

var pageService = fstest.MapFS{
	"go.mod": {Data: []byte(`module pages

go 1.24

require headlines v0.0.0

replace headlines => ../library/go
`)},
	"main.go": {Data: []byte(`package main

import (
	"fmt"
	"headlines"
	"log"
)

func main() {
	trial, err := headlines.New([]string{"A", "B"}, headlines.DefaultSettings())
	if err != nil {
		log.Fatal(err)
	}
	defer trial.Close()
	assignment, err := trial.Assign("ann")
	if err != nil {
		log.Fatal(err)
	}
	fmt.Print(assignment.Headline)
}
`)},
}

// The library is removed once it's vendored, so the build fails if any file that it needs wasn't.
func TestVendoredPageService(t *testing.T) {
	top := t.TempDir()
	library, service := filepath.Join(top, "library"), filepath.Join(top, "service")
	expect(t, os.CopyFS(filepath.Join(library, "go"), os.DirFS(".")), nil)
	expect(t, os.CopyFS(service, pageService), nil)
	runGo := func(args ...string) string {
		command := exec.Command("go", args...)
		command.Dir, command.Stderr = service, os.Stderr
		output, err := command.Output()
		if err != nil {
			t.Fatalf("go %v: %v", args, err)
		}
		return string(output)
	}

	runGo("mod", "vendor")
	expect(t, os.RemoveAll(library), nil)
	if headline := runGo("run", "-mod=vendor", "."); headline != "A" && headline != "B" {
		t.Errorf("Ann got %q", headline)
	}
}
