// small_disk BYTES FOLDER COMMAND... runs a command as if FOLDER were a disk of that size, in blocks
// of 4 KB. Mounting one would take privileges, so this traces the command and shortens or fails
// its writes there. It's for Linux on x86-64.
#define _GNU_SOURCE
#include <dirent.h>
#include <errno.h>
#include <limits.h>
#include <stdio.h>
#include <stdlib.h>
#include <string.h>
#include <sys/ptrace.h>
#include <sys/stat.h>
#include <sys/syscall.h>
#include <sys/user.h>
#include <sys/wait.h>
#include <unistd.h>

static char folder[PATH_MAX];
static long disk_size;

static long in_blocks(long size) { return (size + 4095) / 4096 * 4096; }

static long free_bytes(void) {
  long left = disk_size / 4096 * 4096;
  DIR *listing = opendir(folder);
  struct stat found;
  for (struct dirent *entry; (entry = readdir(listing));)
    if (fstatat(dirfd(listing), entry->d_name, &found, 0) == 0 && S_ISREG(found.st_mode))
      left -= in_blocks(found.st_size);
  closedir(listing);
  return left < 0 ? 0 : left;
}

// Returns how large this open file may get.
static long largest_size(pid_t pid, int descriptor) {
  char link[64], path[PATH_MAX] = "";
  struct stat found;
  sprintf(link, "/proc/%d/fd/%d", pid, descriptor);
  if (readlink(link, path, sizeof path - 1) < 0 || stat(link, &found) < 0) return LONG_MAX;
  if (strncmp(path, folder, strlen(folder)) != 0 || path[strlen(folder)] != '/') return LONG_MAX;
  return in_blocks(found.st_size) + free_bytes();
}

// The program only adds to files by pwrite. A call that has no number fails with ENOSYS.
static void limit_write(pid_t pid) {
  struct user_regs_struct call;
  if (ptrace(PTRACE_GETREGS, pid, 0, &call) < 0) return;
  if ((long)call.orig_rax == -1 && (long)call.rax == -ENOSYS) {
    call.rax = -ENOSPC;
  } else if (call.orig_rax == SYS_pwrite64 && (long)call.rax == -ENOSYS) {
    long fits = largest_size(pid, call.rdi) - (long)call.r10;
    if (fits >= (long)call.rdx) return;
    if (fits > 0) call.rdx = fits; else call.orig_rax = -1;
  } else {
    return;
  }

  ptrace(PTRACE_SETREGS, pid, 0, &call);
}

int main(int count, char **arguments) {
  if (count < 4 || !realpath(arguments[2], folder)) return 125;
  disk_size = atol(arguments[1]);
  pid_t command = fork();
  if (command == 0) {
    if (ptrace(PTRACE_TRACEME, 0, 0, 0) == 0) execvp(arguments[3], arguments + 3);
    _exit(125);
  }

  int status;
  for (pid_t pid; (pid = waitpid(-1, &status, __WALL)) > 0;) {
    if (!WIFSTOPPED(status)) {
      if (pid == command) return WIFEXITED(status) ? WEXITSTATUS(status) : 128 + WTERMSIG(status);
      continue;
    }

    int cause = WSTOPSIG(status), is_tracing = (cause & 0x7f) == SIGTRAP || cause == SIGSTOP;
    if (cause == (SIGTRAP | 0x80)) limit_write(pid);
    else ptrace(PTRACE_SETOPTIONS, pid, 0, PTRACE_O_TRACESYSGOOD | PTRACE_O_TRACECLONE | PTRACE_O_EXITKILL);
    ptrace(PTRACE_SYSCALL, pid, 0, is_tracing ? 0 : cause);
  }

  return 125;
}
